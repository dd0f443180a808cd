// Compares two terms in one interview mark with the same two as separate marks.
import ./helpers { expect_as_protective, notes_of, outline, problems, protection }
import ./terms { Restriction }

table RecordTerm | written: Str {
  off            | "off"
  em_off         | "em off"
  on             | "on"
  slash_off      | "/off"
  fim_do_off     | "fim do off"
}

table NameTerm   | written: Str {
  sem_nome       | "sem nome"
  com_nome       | "com nome"
  slash_sem_nome | "/sem nome"
  end_unnamed    | "end unnamed"
}

type Hedge = firm | question_mark | talvez

data Pair { record: RecordTerm, name: NameTerm, is_name_first: Bool }

table Around    | written: Str {
  word          | ""
  answer        | "\nR:"
  blank_line    | "\n\n"
  off           | "[off]"
  on            | "[on]"
  unnamed       | "[sem nome]"
  named         | "[com nome]"
  maybe_off     | "[off?]"
  comment       | "(off, anônima)"
  maybe_opening | "[off, sem nome?]"
  maybe_closing | "[on, com nome?]"
}

type Context = List<Around> where it.size <= 6

fn Pair.terms(self) -> (Str, Str) {
  if @is_name_first { (@name.written, @record.written) } else { (@record.written, @name.written) }
}

fn hedged(term: Str, hedge: Hedge) -> Text {
  match hedge {
    :firm => term
    :question_mark => "{term}?"
    :talvez => "talvez {term}"
  }
}

fn among(before: [Around], marks: Str, after: [Around]) -> Text {
  above = before.map(part => "{part.written} b ").join("")
  below = after.map(part => " b {part.written}").join("")
  "[fonte: Ana] {above}{marks}{below} b"
}

test "a clear pair is read just as its two marks are" (
  before: Context,
  pair: Pair,
  after: Context,
) {
  (first, second) = pair.terms()
  together = among(before, "[{first}, {second}]", after)
  apart = among(before, "[{first}] [{second}]", after)
  expect outline(together) == outline(apart)
  expect problems(together).sorted_by(each => each.name)
    == problems(apart).sorted_by(each => each.name)
}

test "any pair protects at least what its two marks do" (
  before: Context,
  pair: Pair,
  hedges: (Hedge, Hedge),
  has_comma: Bool,
  after: Context,
) {
  first = hedged(pair.terms().0, hedges.0)
  second = hedged(pair.terms().1, hedges.1)
  together = among(before, "[{first}{if has_comma { "," } else { "" }} {second}]", after)
  apart = among(before, "[{first}] [{second}]", after)
  expect_as_protective(together, apart, ["b"])
}

test "a lone doubtful closing restricts what a firm one does, and changes nothing else" (
  before: Context,
  after: Context,
) {
  (closing, restriction) =
    each((each("on", "fim do off"), Restriction.off_record), ("com nome", Restriction.unnamed))
  doubtful = among(before, "[{hedged(closing, each(Hedge.question_mark, :talvez))}]", after)
  firm = protection(notes_of(among(before, "[{closing}]", [])), restriction, ["b"])
  unmarked = protection(notes_of(among(before, "", after)), restriction, ["b"])

  for index, is_protected in protection(notes_of(doubtful), restriction, ["b"]) {
    expect is_protected == (unmarked[index] or (index < before.size and firm[index]))
  }
}
