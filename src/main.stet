// The command line. This is the only module that reads files or prints.
import cli
import io
import time
import unicode
import ./drafts { Draft }
import ./findings
import ./listing
import ./notes { Notes }
import ./share

// Works out what a source allowed, from the marks in interview notes.
//
// Who:         [fonte: NAME, OTHER NAME, job title]
// At the time: [off] ... [on], and [sem nome] ... [com nome]
// Afterward:   [depois DATE TERMS: PASSAGE]
// A passage:   "words", "first" até "last", resposta "words", or tudo
//
// A transcript has [repórter: NAME], and a [fonte] for each source.
// Its turns:   a line that begins NAME:, 0:15 NAME (a comment): or Repórter:
// Afterward:   [depois DATE TERMS por NAME: PASSAGE]
// Among several sources, a release needs "por", and frees only that source's
// answers. With "por", restricting tudo covers their answers and every unknown
// speaker's. A speaker is unknown if their label fits several, or is like
// "Falante 2:", and no release frees their words.
// What's not for attribution protects the names of the source who said it, or
// every source's if no known one did. Only the same source's longer run on
// looser terms excuses restricted words.
// If a gap takes a turn's label and leaves some of its words, the copy gives
// the label back, or writes [desconhecido]: if it may be speech or is in doubt.
// A label needs a name from its speaker's first entry, or a whole entry.
// Labels are trusted: speech with none is taken for the speaker's above it.
type Command =
  | terms(notes: cli.File)  // list every stretch of the notes with its final terms
  | share(notes: cli.File)  // print a copy of the notes with nothing that's off the record
  // report where a draft breaks the terms
  | check(draft: cli.File, notes: NotesFiles, CheckOptions)

data CheckOptions {
  words: RunSize = 4,  // how many words in a row make a run
}

type NotesFiles = List<cli.File> where it.size > 0
type RunSize = Int where it >= 1

Command is cli.Cli
CheckOptions is cli.Cli

type UnusableInput { message: Text }

data Outcome { output: Text, exit_code: u8 = 0 }

const found_problems: u8 = 1
const could_not_run: u8 = 2

// RTF and HTML escape accents, which would hide a run.
fn begins_with_markup(text: Str) -> Bool {
  shown = unicode.trim_where(text, c => c.is_space() or c == '\u{feff}')
  shown.starts_with(`{\rtf`) or shown.starts_with("<")
}

fn unusable(file: cli.File, why: Str) -> UnusableInput {
  UnusableInput { message: "{file.text()}: {why}" }
}

fn read_text(file: cli.File) -> Text {
  contents = io.read(file.path()) catch e { fail UnusableInput { message: "{e.unquoted()}" } }
  if begins_with_markup(contents.utf8_lossy()) {
    fail unusable(file, "it looks like RTF or HTML; save it as plain text")
  }

  text = contents.utf8() else fail unusable(file, "it isn't UTF-8 text")

  // UTF-16 and binary files can pass for UTF-8, and then no mark or word in them would be
  // recognized.
  if text.has(0) { fail unusable(file, "it isn't plain UTF-8 text") }
  text
}

fn read_notes(file: cli.File) -> Notes {
  claim if succeeds {
    last io.read returned contents and result.text.bytes == contents
  }

  notes = Notes(read_text(file), today: time.date(Clock.now()))
  for warning in notes.warnings {
    line = notes.layout.line(warning.at)
    io.print_error("{file.text()}:{line}: warning: {warning.problem.message}")
  }

  notes
}

fn read_draft(file: cli.File) -> Draft {
  claim if succeeds {
    last io.read returned contents and result.text.bytes == contents
  }

  Draft(read_text(file))
}

fn check_draft(draft_file: cli.File, notes_files: [cli.File], min_words: RunSize) -> Outcome {
  // The draft is checked against every file of notes, and passes only if nothing was found in any.
  claim before findings.find(_, against, size) {
    size == min_words and last read_notes returned notes and identical(notes, against)
  }

  claim before findings.find(checked, _, _) {
    last read_draft(from) returned whole
      and identical(from, draft_file)
      and identical(whole, checked)
  }

  claim before read_notes(file) {
    identical(notes_files.get(read_notes.calls.size), some(file))
  }

  claim if succeeds { findings.find.calls.size == notes_files.size }
  claim if succeeds {
    result.exit_code
      == if every findings.find(_, _, _) returned found { found.is_empty() } { 0 } else { 1 }
  }

  draft = read_draft(draft_file)
  var reports = List<(Size, Text)>()
  for file in notes_files {
    notes = read_notes(file)

    // This also keeps a draft that's given in place of the notes from passing as all on the record.
    if notes.transcript.cast.sources.is_empty() {
      fail unusable(file, "notes need a [fonte: NAME] mark, so that names can be checked")
    }

    for finding in findings.find(draft, notes, min_words) {
      shown = listing.show_finding(finding, draft_file.text(), draft, file.text(), notes)
      reports.push((finding.borrowing.in_draft.start, shown))
    }
  }

  if reports.is_empty() { return Outcome { output: "No problems found.\n" } }
  in_draft_order = reports.sorted_by(report => report.0).map(report => report.1).join("")
  Outcome {
    output: "{in_draft_order}{reports.size.with_noun("problem", "problems")} found.\n",
    exit_code: found_problems,
  }
}

fn run(command: Command) -> Outcome {
  claim if succeeds and command is :share(file) {
    last read_notes(from) returned notes
      and identical(from, file)
      and result.output == share.shareable_copy(notes)
  }

  claim if succeeds and command is :check(draft, files, options) {
    last check_draft(checked, against, size) returned outcome
      and identical(checked, draft)
      and identical(against, files[..])
      and size == options.words
      and outcome == result
  }

  match command {
    :terms(file) => Outcome { output: listing.list_terms(read_notes(file)) }
    :share(file) => Outcome { output: share.shareable_copy(read_notes(file)) }
    :check(draft, files, options) => check_draft(draft, files, options.words)
  }
}

fn give_up(message: Str) -> u8 {
  io.print_error("combinado: {message}")
  could_not_run
}

fn main() -> u8 {
  // All that `share` prints to standard output is the shareable copy of the notes that it read.
  claim before io.write_stdout(printed) {
    last cli.read<Command> returned asked
      and if asked is :share(_) {
        last read_notes returned notes and printed == share.shareable_copy(notes).bytes
      }
  }

  // The exit code is the command's own, unless it couldn't be run or its output was lost.
  claim every run(_) returned outcome {
    result == if io.write_stdout returned _ { outcome.exit_code } else { 2 }
  }

  claim never uses Stdout except [io.write_stdout, cli.read, cli.report]

  command = cli.read<Command>("combinado") catch e { return cli.report(e) }
  outcome = run(command) catch e { return give_up(e.message) }
  io.write_stdout(outcome.output) catch e { return give_up("the output is incomplete: {e}") }
  outcome.exit_code
}
