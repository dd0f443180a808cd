// An aside isn't speech, so one between two words changes nothing, whichever text it's in.
import ./drafts { Draft }
import ./findings
import ./helpers { notes_of }
import ./share

// A test that calls this runs with no aside, and with each kind at each of the phrase's spaces.
fn interrupted(phrase: Str) -> Text {
  aside = each("", "[risos]", "[00:12:30]", "(Pausa)", "[...]")
  if aside.is_empty() { return phrase }
  parts = phrase.split(' ').map(part => "{part}")
  at = each(1..parts.size)
  "{parts[..at].join(" ")} {aside} {parts[at..].join(" ")}"
}

test "a run is reported whatever asides the notes and the draft have" {
  (phrase, opening, closing) = each(("b c d e", "", ""), ("b c", "“", "”"))
  notes = notes_of("[off] f {interrupted(phrase)} g [on]")
  found = findings.find(Draft("h {opening}{interrupted(phrase)}{closing} i"), notes, 4)
  expect found.map(finding => finding.borrowing.in_draft.size()) == [phrase.words().count()]
}

test "an agreement finds its passage whatever asides the two have" {
  notes = notes_of("f {interrupted("b c d")} g [depois 6/1/2027 off: \"{interrupted("b c d")}\"]")
  expect share.shareable_copy(notes) == "f [...] g\n"
}

test "a description is recognized whatever aside interrupts it" {
  written = interrupted("diretora de compras")
  notes = notes_of("[fonte: Ana, diretora de compras] {written} [sem nome] b c d e [com nome]")
  expect share.shareable_copy(notes) == "[nome] [sem nome] b c d e [com nome]\n"
  expect findings.find(Draft("b c d e, diz a {written}"), notes, 4).size == 1
}
