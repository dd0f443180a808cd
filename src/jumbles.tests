// Whatever jumble of marks, labels and text is around a secret, it stays out of the copy.
import ./cast { two_sources }
import ./drafts { Draft }
import ./findings
import ./helpers { copy_of, notes_of }
import ./listing
import ./share

const scraps: List<Text> = [
  "[off]",
  "[on]",
  "[sem nome]",
  "[com nome]",
  "[off?]",
  "[risos]",
  "[fonte: É]",
  "[",
  "]",
  "\"",
  " ",
  "\n",
  "\nP: ",
  "\nR: ",
  "é ",
  "b",
  ".",
  "\u{301}",
  "\u{a0}",
  "(off)",
  " até ",
  "[depois 2027-01-06 off: ",
  "[depois 2027-01-06 on: \"é\"]",
  "[depois 2027-01-06 off: resposta \"b\"]",
  "[depois sem nome: tudo]",
]

fn jumble(picks: [u8]) -> Text { picks.map(pick => scraps[pick % scraps.size]).join("") }

test "no jumble of marks around a secret lets it out" (before: List<u8>, after: List<u8>) {
  text = "{jumble(before)}\n\n[off] o segredo mais bem guardado\n\n{jumble(after)}"
  notes = notes_of(text)
  expect not share.shareable_copy(notes).contains("segredo")
  expect listing.list_terms(notes).contains("segredo")

  draft = Draft(text)
  expect findings.find(draft, notes, 4).any(finding => {
    finding.breach is :off_record
      and draft.extent(finding.borrowing.in_draft).of(text).contains("segredo")
  })
}

test "nothing around a mark that can't be read gets into the copy" (
  before: List<u8>,
  after: List<u8>,
) {
  mark = each("[of]", "[off", "on]", "depois 2027-01-06 off: tudo")
  release = "[depois 2027-01-08 on, com nome: tudo]"
  text = "{jumble(before)}\n\n{mark}\n\n{jumble(after)}\n\n{release}"
  expect copy_of(text) == "[...]\n"
}

const transcript_scraps: List<Text> = [
  "\nMarta: ",
  "\nmarta: ",
  "\n[00:01] João (ri): ",
  "\nAna: ",
  "\n0:15 Marta (b: c): ",
  "\n0:15",
  "\nÉ 2: ",
  ":",
  "[depois 2027-01-06 on por Marta: tudo]",
  "[depois 2027-01-06 sem nome por Marta: resposta \"b\"]",
]

fn transcript_jumble(picks: [u8]) -> Text {
  pieces = transcript_scraps + scraps
  picks.map(pick => pieces[pick % pieces.size]).join("")
}

test "no jumble in a transcript lets one source release another's secret" (
  before: List<u8>,
  after: List<u8>,
) {
  (above, below) = (transcript_jumble(before), transcript_jumble(after))
  label = each("João:", "Falante 3:", "R:", "João: b\nmarta:", "0:15 João (b c d):")
  release =
    "[depois 2027-01-08 on por Marta: {each("tudo", `"c" até "segredo"`, `resposta "segredo"`)}]"
  notes =
    notes_of("{two_sources}Marta: c{above}\n\n{label} [off] o segredo [on]\n\n{below}\n\n{release}")
  expect not share.shareable_copy(notes).contains("segredo")
  expect findings.find(Draft("“segredo”"), notes, 4).any(finding => finding.breach is :off_record)
}
