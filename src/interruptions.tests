// An aside isn't speech, so one between two words changes nothing, whichever text it's in. Nor does
// a comment, an insertion or a mark that can't be read hide a run.
import ./drafts { Draft }
import ./findings
import ./helpers { copy_of, notes_of }
import ./share
import ./words

// A test that calls this runs with no interruption, and with each at each of the phrase's spaces.
fn interrupted_by(interruptions: [Text], phrase: Str) -> Text {
  if each(true, false) { return phrase }
  parts = phrase.split(' ').map(part => "{part}")
  at = each(1..parts.size)
  "{parts[..at].join(" ")} {each(interruptions)} {parts[at..].join(" ")}"
}

fn interrupted(phrase: Str) -> Text {
  interrupted_by(["[risos]", "[00:12:30]", "(Pausa)", "[...]"], phrase)
}

test "a run is reported whatever asides the notes and the draft have" {
  (phrase, opening, closing) = each(("b c d e", "", ""), ("b c", "“", "”"))
  notes = notes_of("[off] f {interrupted(phrase)} g [on]")
  found = findings.find(Draft("h {opening}{interrupted(phrase)}{closing} i"), notes, 4)
  expect found.map(finding => finding.borrowing.in_draft.size()) == [phrase.words().count()]
}

test "an agreement finds its passage whatever asides the two have" {
  text = "f {interrupted("b c d")} g [depois 6/1/2027 off: \"{interrupted("b c d")}\"]"
  expect copy_of(text) == "f [...] g\n"
}

test "a description is recognized whatever aside interrupts it" {
  written = interrupted("diretora de compras")
  notes = notes_of("[fonte: Ana, diretora de compras] {written} [sem nome] b c d e [com nome]")
  expect share.shareable_copy(notes) == "[nome] [sem nome] b c d e [com nome]\n"
  expect findings.find(Draft("b c d e, diz a {written}"), notes, 4).size == 1
}

test "a run is reported whole, whatever comment the notes have in it and insertion the draft has" {
  // These are four words, a whole quotation of each kind and a whole passage.
  (phrase, margin, opening, closing) = each(
    ("b c d e", "f", "", ""),
    ("b c", "f", "\"", "\""),
    ("b c", "f", "\n— ", " —"),
    ("b c", "", "", ""),
  )
  said = interrupted_by(["(x)", "(x (y)\nz)", "(x) [risos] (y)"], phrase)
  written = interrupted_by(["[v]", "(v\nw)", "[v — (w)]", "(v [u] “w”)", "[v :)] (w)"], phrase)
  draft = Draft("h {opening}{written}{closing} i")
  found = findings.find(draft, notes_of("[off] {margin} {said} {margin} [on]"), 4)
  expect found.map(finding => "{draft.extent(finding.borrowing.in_draft).of(draft.text)}")
    == [written]
}

// What may come between two words of the notes.
table Between | opening: Str            | closing: Str | is_comment: Bool {
  comment     | "("                     | ")"          | true
  bracket     | "["                     | "]"          | false
  nested      | "[[risos] ("            | ")\n]"       | false
  misnamed    | `[depois off por Zé: "` | `"]`         | false
}

type Betweens = List<Between?> where 3 <= it.size <= 6

fn expect_whole_run(betweens: [Between?], keeps_comments: Bool, keeps_marks: Bool) {
  var said = "b", written = "b"
  for n, between in betweens {
    if between is some(kind) {
      part = " {kind.opening}x{n}{kind.closing}"
      said.add(part)
      is_kept = if kind.is_comment { keeps_comments } else { keeps_marks }
      if is_kept {
        written.add(" {words.keys(part.replace("risos", "")).join(" ")}")
      }
    }

    said.add(" c{n}")
    written.add(" c{n}")
  }

  draft = Draft("h {written} i")
  found = findings.find(draft, notes_of("[off] f {said} g [on]"), 4)
  expect found.map(finding => "{draft.extent(finding.borrowing.in_draft).of(draft.text)}")
    == [written]
}

test "a run is reported whole, with or without the comments and the marks that can't be read" (
  betweens: Betweens,
  keeps_comments: Bool,
  keeps_marks: Bool,
) {
  expect_whole_run(betweens, keeps_comments, keeps_marks)
}

test "so it is for every two of those" {
  betweens: List<Between?> = [each(Between.all), none, each(Between.all)]
  expect_whole_run(betweens, each(true, false), each(true, false))
}

test "a short passage or quotation is found across a mark that can't be read" {
  (said, written) = each(("f [off] b [x] c [on] g", "b c"), ("f b [x] c g", "“b c”"))
  expect findings.find(Draft("h {written} i"), notes_of(said), 4).size == 1
}
