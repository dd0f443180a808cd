// Compares all three commands' logic with a plain model of the spec, on generated interviews.
import ./drafts { Draft }
import ./findings
import ./helpers { notes_of, outline }
import ./listing
import ./share

type Day = Int where 1 <= it <= 3
type Count = Int where 0 <= it <= 5

table Request | mark: Str  | is_about_name: Bool | restricts: Bool {
  off         | "off"      | false               | true
  on          | "on"       | false               | false
  unnamed     | "sem nome" | true                | true
  named       | "com nome" | true                | false
}

data Sentence { text: Text, is_off: Bool, is_unnamed: Bool }
data Later { day: Day, request: Request, first: Count, more: Count }

// Each sentence has four words that no other has, and follows a mark. No mark closes what isn't
// open.
fn hold_interview(requests: [Request], edit text: Text) -> List<Sentence> {
  var sentences = List<Sentence>(), open = [0, 0]
  for n, request in requests {
    edit count = open[if request.is_about_name { 1 } else { 0 }]
    if request.restricts or count > 0 {
      count += if request.restricts { 1 } else { -1 }
      text.add("[{request.mark}] ")
    }

    said = "b{n} c{n} d{n} e{n}"
    text.add("{said}.\n")
    sentences.push(Sentence { text: said, is_off: open[0] > 0, is_unnamed: open[1] > 0 })
  }

  sentences
}

fn agree_later(changes: [Later], edit sentences: List<Sentence>, edit text: Text) {
  possible = changes.filter(change => change.first + change.more < sentences.size)
  for change in possible {
    passage = "\"b{change.first}\" até \"e{change.first + change.more}\""
    text.add("[depois 2027-01-0{change.day} {change.request.mark}: {passage}]\n")
  }

  for day in 1..=3 {
    for change in possible.filter(each => each.day == day) {
      for n in change.first..=change.first + change.more {
        if change.request.is_about_name {
          sentences[n].is_unnamed = change.request.restricts
        } else {
          sentences[n].is_off = change.request.restricts
        }
      }
    }
  }
}

test "terms, the copy and the check all match the model" (
  requests: List<Request>,
  changes: List<Later>,
) {
  var text = "[fonte: Ana]\n"
  var sentences = hold_interview(requests, edit text)
  agree_later(changes, edit sentences, edit text)

  notes = notes_of(text)
  shared = share.shareable_copy(notes).replace(".", " ").words().map(word => "{word}")
  var expected = List<Text>()
  for sentence in sentences {
    sign = if sentence.is_off { "-" } else if sentence.is_unnamed { "~" } else { "" }
    for word in sentence.text.words() {
      expected.push("{sign}{word}")
      expect shared.has(word) == not sentence.is_off
    }

    expect findings.find(Draft(sentence.text), notes, 4).is_empty() == not sentence.is_off
    expect findings.find(Draft("Ana: {sentence.text}"), notes, 4).is_empty() == sign.is_empty()
  }

  expect outline(text) == expected.join(" ")
}

const scraps: List<Text> = [
  "[off]",
  "[on]",
  "[sem nome]",
  "[com nome]",
  "[off?]",
  "[risos]",
  "[fonte: É]",
  "[",
  "]",
  "\"",
  " ",
  "\n",
  "\nP: ",
  "\nR: ",
  "é ",
  "b",
  ".",
  "\u{301}",
  "\u{a0}",
  "(off)",
  " até ",
  "[depois 2027-01-06 off: ",
  "[depois 2027-01-06 on: \"é\"]",
  "[depois 2027-01-06 off: resposta \"b\"]",
  "[depois sem nome: tudo]",
]

fn jumble(picks: [u8]) -> Text { picks.map(pick => scraps[pick % scraps.size]).join("") }

test "no jumble of marks around a secret lets it out" (before: List<u8>, after: List<u8>) {
  text = "{jumble(before)}\n\n[off] o segredo mais bem guardado\n\n{jumble(after)}"
  notes = notes_of(text)
  expect not share.shareable_copy(notes).contains("segredo")
  expect listing.list_terms(notes).contains("segredo")

  draft = Draft(text)
  expect findings.find(draft, notes, 4).any(finding => {
    finding.breach is :off_record
      and draft.extent(finding.borrowing.in_draft).of(text).contains("segredo")
  })
}
