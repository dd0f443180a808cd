// The command line. This is the only module that reads files or prints.
import cli
import io
import time
import ./listing
import ./notes { Notes }
import ./share

// Works out what a source allowed, from the marks in interview notes.
//
// During the interview: [off] ... [on], and [sem nome] ... [com nome]
type Command =
  | terms(notes: cli.File)  // list every stretch of the notes with its final terms
  | share(notes: cli.File)  // print a copy of the notes with nothing that's off the record

Command is cli.Cli

type UnusableInput { message: Text }

data Outcome { output: Text, exit_code: u8 = 0 }

const could_not_run: u8 = 2

// UTF-16 and binary files can pass for UTF-8, and then no mark or word in them would be recognized.
fn read_text(file: cli.File) -> Text {
  text = io.read_text(file.path()) catch e { fail UnusableInput { message: "{e.unquoted()}" } }
  if text.has(0) {
    fail UnusableInput { message: "{file.text()}: it isn't plain UTF-8 text" }
  }

  text
}

fn read_notes(file: cli.File) -> Notes {
  notes = Notes(read_text(file), today: time.date(Clock.now()))
  for warning in notes.warnings {
    line = notes.layout.line(warning.at)
    io.print_error("{file.text()}:{line}: warning: {warning.problem.message}")
  }

  notes
}

fn run(command: Command) -> Outcome {
  match command {
    :terms(file) => Outcome { output: listing.list_terms(read_notes(file)) }
    :share(file) => Outcome { output: share.shareable_copy(read_notes(file)) }
  }
}

fn give_up(message: Str) -> u8 {
  io.print_error("combinado: {message}")
  could_not_run
}

fn main() -> u8 {
  command = cli.read<Command>("combinado") catch e { return cli.report(e) }
  outcome = run(command) catch e { return give_up(e.message) }
  io.write_stdout(outcome.output) catch e { return give_up("the output is incomplete: {e}") }
  outcome.exit_code
}
