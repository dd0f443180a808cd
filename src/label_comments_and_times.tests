// Whatever a transcriber adds to a label, its turn stays with its own speaker.
import ./cast { two_sources }
import ./helpers { copy_of, notes_of, said_in }
import ./speakers { Speaker }
import ./words

// `other` is a speaker whom the label doesn't name.
table Label | first: Str | rest: Str     | other: Str {
  marta     | "Marta"    | ""            | "João"
  full_name | "Marta"    | "da Silva"    | "Ana"
  job       | "diretora" | "de compras"  | "Pires"
  joao      | "João"     | "Silva Pires" | "marta"
  wrapped   | "joão"     | ""            | "diretora de compras"
  ana       | "Ana"      | "Lima"        | "Marta"
  question  | "P"        | ""            | "João"
  answer    | "R"        | ""            | "Ana"
  surname   | "Silva"    | ""            | "Lima"
  stranger  | "Falante"  | "2"           | "Marta"
  bracketed | "(Marta)"  | ""            | "Ana"
}

// What a comment may have in it.
table Filler | written: Str {
  words      | "baixa a voz"
  colon      | "obs: x"
  time       | "às 10:30"
  nested     | "x (y: z)"
  aside      | "[risos]"
  mark       | "x [fonte: Rui]"
}

// A time with no brackets, and what comes between it and the label.
table Time | digits: Str  | gap: Str {
  untimed  | ""           | ""
  hours    | "00:12:30"   | " "
  minutes  | "0:15"       | " - "
  colon    | "00:12:30"   | ": "
  dash     | "125:07"     | "—"
  aside    | "1:02:03:04" | "\t[risos] "
  touching | "0:15"       | ""
}

type Place = before | within | after
type Fillers = List<Filler> where it.size <= 3
data Comment { place: Place, fillers: Fillers }
type Comments = List<Comment> where it.size <= 3
data Line { time: Time, label: Label, comments: Comments, ends_sentence: Bool }
type Lines = List<Line> where 1 <= it.size <= 5

fn Line.comments_at(self, place: Place) -> Text {
  @comments
    .filter(comment => comment.place == place)
    .map(comment => "({comment.fillers.map(filler => filler.written).join(", ")}) ")
    .join("")
}

fn Line.bare(self) -> Line { Line { ..self, time: :untimed, comments: [] } }

// `extra` goes just before the colon.
fn Line.heading(self, extra: Str = "") -> Text {
  "{@time.digits}{@time.gap}{@comments_at(:before)}{@label.first} {@comments_at(:within)}"
    + "{@label.rest} {@comments_at(:after)}{extra}:"
}

fn written(lines: [Line]) -> Text {
  two_sources
    + lines.map(line => "{line.heading()} b{if line.ends_sentence { "." } else { "" }}\n").join("")
}

// Returns where each turn begins, as a line and a column, and who may have said it.
fn turns_in(text: Str) -> List<(Int, Int, List<Speaker>)> {
  notes = notes_of(text)
  notes.transcript.turns.map(turn => {
    line = notes.layout.line(turn.span.start)
    (line, turn.span.start - notes.layout.line_starts[line - 1], turn.possible_speakers)
  })
}

test "the turns and their speakers are those of the bare labels" (lines: Lines) {
  bare = turns_in(written(lines.map(line => line.bare())))
  expect bare.size == lines.size
  expect turns_in(written(lines)) == bare
}

test "a comment that doubts its label or names another speaker makes the speaker unknown" (
  above: Lines,
  line: Line,
) {
  doubt = each("(?)", "(é ela mesmo? talvez)", "(ou será {line.label.other})")
  expect turns_in("{written(above)}{line.heading(doubt)} c").last()
      is some((number, 0, [:unknown, ..]))
    and number == above.size + 2
}

test "the source above can't release a turn, and its own source can withdraw it" (line: Line) {
  is_martas = line.label is :marta | :full_name | :job | :bracketed
  (above, own) = if is_martas { ("João", "Marta") } else { ("Marta", "João") }
  text = "{two_sources}{own}: b.\n{above}: c.\n{line.heading()}"
  released = copy_of("{text} [off] segredo [on]\n[depois 6/1/2027 on por {above}: tudo]")
  expect not released.contains("segredo")
  withdrawn = copy_of("{text} segredo\n[depois 6/1/2027 off por {own}: tudo]")
  expect withdrawn.contains("segredo") == (line.label is :ana | :question)
}

table Scrap | written: Str {
  opening   | "("
  closing   | ")"
  query     | "?"
  dash      | "-"
  aside     | "[risos]"
  colon     | ":"
  word      | "x"
  name      | "João"
  time      | "00:12"
  line_end  | "\n"
}

type Scraps = List<Scrap> where it.size <= 6

fn jumble(scraps: [Scrap]) -> Text { scraps.map(scrap => " {scrap.written} ").join("") }

fn punctuation(scraps: [Scrap]) -> Text {
  jumble(scraps.filter(scrap => scrap is :opening | :closing | :query | :dash | :aside))
}

test "up to three words with a capital and a colon begin a turn, wherever parentheses fall" (
  before: Scraps,
  between: Scraps,
  after: Scraps,
  rest: Scraps,
) {
  first = each("Marta", "Obs")
  more = each("", "x", "Silva 2")
  line =
    "{punctuation(before)}{first} {punctuation(between)}{more}{punctuation(after)}: b{jumble(rest)}"
  expect turns_in("{two_sources}João: b.\n{line}").any(turn => turn.0 == 3)
}

test "a time makes a turn just where one in brackets does, and is otherwise words" (
  time: Time,
  scraps: Scraps,
) {
  if time is :untimed { return }
  rest = "{time.gap} {each("", "Marta", "marta", "Obs", "(Marta)")}{jumble(scraps.filter(scrap => scrap is not :time))}: c"
  above = "{two_sources}João: b{each("", ".")}\n{each("", "- ", "[off] ")}"
  (plain, bracketed) = ("{above}{time.digits}{rest}", "{above}[{time.digits}]{rest}")
  expect turns_in(plain) == turns_in(bracketed)

  has_label = turns_in(plain).any(turn => turn.0 == 3)
  counted = if has_label { List<Text>() } else { words.keys(time.digits) }
  expect said_in(plain) == ["b"] + counted + said_in(bracketed)[1..]
}
