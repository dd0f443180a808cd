import ./cast { two_sources }
import ./helpers { notes_of }

fn taken_off_record(draft_text: Str, notes_text: Str) -> List<Text> {
  draft = Draft(draft_text)
  find(draft, notes_of(notes_text), 4)
    .filter(borrowing => borrowing.standing.terms() is :off_record)
    .map(borrowing => "{draft.extent(borrowing.in_draft).of(draft_text)}")
}

const interview = "A obra parou em março. [off] O prefeito mandou pagar a nota fria. [on]"

test "four words in a row are a run, however they're written" {
  expect taken_off_record("Ele MANDOU\n*pagar* à nota.", interview) == ["MANDOU\n*pagar* à nota"]
  expect taken_off_record("Ele mandou pagar a conta.", interview).is_empty()
  expect taken_off_record("", interview).is_empty()
}

test "fewer count if they're a whole quotation or a whole passage" {
  expect taken_off_record("Houve uma “nota fria”.", interview) == ["nota fria"]
  expect taken_off_record("O culpado foi ele, sim.", "Quem? [off] Foi ele. [on]") == ["foi ele"]
}

test "a run that strays into a restricted passage is caught, unless only by an article" {
  expect taken_off_record("Parou em março. O prefeito nega.", interview) == ["O prefeito"]
  expect taken_off_record("A obra parou em março. O bairro espera.", interview).is_empty()
}

test "only the released part of a passage may be used" {
  released = interview + `[depois 2027-01-06 on: "o prefeito mandou pagar"]`
  expect taken_off_record("“O prefeito mandou pagar”", released).is_empty()
  expect taken_off_record("“O prefeito mandou pagar a nota”", released) == ["a nota"]
}

test "words that the source also said on the record, at greater length, may be used" {
  draft = "Ninguém mandou pagar a nota."
  expect taken_off_record(draft, "{interview}\nR: Ninguém mandou pagar a nota.").is_empty()
  expect taken_off_record(draft, "{interview}\nP: Ninguém mandou pagar a nota?")
    == ["mandou pagar a nota"]
  expect taken_off_record(draft, "{interview}\nR: Mandou pagar a nota.") == ["mandou pagar a nota"]
}

test "they may still be used if a question had the same words first, or more of them" {
  draft = "Então ninguém mandou pagar a nota."
  question = "P: {each("Ninguém", "Então ninguém")} mandou pagar a nota?"
  expect taken_off_record(draft, "{interview}\n{question}\nR: Não. Ninguém mandou pagar a nota.")
    .is_empty()
}

test "each use is reported once, however often it was said" {
  expect taken_off_record("b c d e. f. b c d e", "[off] b c d e, g b c d e [on]")
    == ["b c d e", "b c d e"]
}

test "words inside an unreadable mark, or around an aside, are protected" {
  expect taken_off_record("b c d e", each("[off: b c d e]", "[off] g b c [risos] d e"))
    == ["b c d e"]
}

test "an aside that's copied into the draft, or added to it, doesn't hide a run" {
  notes = "[off] Foi o prefeito [risos] que mandou pagar. [on]"
  copied = "Foi o prefeito {each("[risos]", "[sic]")} que mandou pagar"
  expect taken_off_record(copied, notes) == [copied]
}

test "a short quotation counts if it begins with an ellipsis" {
  expect taken_off_record(`Falou em "[...] nota fria".`, interview) == ["nota fria"]
}

test "the reporter's comment doesn't put words on the record" {
  notes = "{interview} (Checar se alguém mandou pagar a nota.)"
  expect taken_off_record("Alguém mandou pagar a nota.", notes) == ["mandou pagar a nota"]
}

test "what a mark and its closing enclose is a whole passage, whatever is next to it" {
  neighbors: List<Text> = ["", "d", "[off] d [on]", "[sem nome] d [com nome]", "(d)", "[off] d"]
  passage = each(
    "[off] b c [on]",
    "[off?] b c [/off]",
    "[off, sem nome] b (x) c [on] e [com nome]",
    "[off] e [sem nome] b c [com nome] e [on]",
    "[off] e [off] b c [on] e [on]",
  )
  notes = "{each(neighbors)} {passage} {each(neighbors)}{each("", " [depois off: tudo]")}"
  expect taken_off_record("f b c f", notes) == ["b c"]
  expect taken_off_record("f b f c", notes).is_empty()
}

test "a wording with no mark encloses nothing" {
  expect taken_off_record("Falou em off.", "R: Foi o prefeito, mas em off. [on]").is_empty()
}

test "a parenthesis that's never closed begins no comment and no insertion" {
  expect taken_off_record("b c d e", "[off] f b c (x\n\nd e f [on]").is_empty()
  expect taken_off_record("b c (x\n\n) d e", "[off] f b c d e f [on]").is_empty()
  expect taken_off_record(
    "Ninguém mandou pagar a nota.",
    "{interview} (Ninguém mandou pagar a nota.",
  ).is_empty()
}

test "in a transcript, a longer run excuses only what the same known source said" {
  restricted = each("Marta:", "João:", "Ana:", "R:", "Falante 3:", "")
  looser = each("Marta:", "João:", "Ana:", "R:", "Falante 3:")
  notes = "{two_sources}{restricted} [off] b c d e [on]\n{looser} f b c d e"
  is_excused = restricted == looser and looser is "Marta:" | "João:"
  expect taken_off_record("f b c d e", notes).is_empty() == is_excused
}

test "that source has to have said all of both" {
  notes = each(
    "Marta: [off] b c d e [on]\nJoão: f\nMarta: b c d e",
    "Marta: [off] b c\nJoão: d e [on]\nMarta: f b c d e",
    "Marta: [off] b c d e [on]\nJoão: g\nmarta: f b c d e",
    "Marta: [off] b c d e [on]\nJoão: [off] b c d e [on]\nMarta: f b c d e",
  )
  expect taken_off_record("f b c d e", two_sources + notes) == ["b c d e"]
}

test "another source's longer run doesn't get in the way of the excuse" {
  notes = "{two_sources}João: g f b c d e\nMarta: [off] h b c d e [on]\nMarta: f b c d e"
  expect taken_off_record("g f b c d e", notes).is_empty()
}
