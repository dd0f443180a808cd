// Compares all three commands' logic with a plain model of the spec, on generated interviews.
import ./drafts { Draft }
import ./findings
import ./helpers { Stated, notes_of, outline }
import ./share

type Count = Int where 0 <= it <= 5

// The tests' today is 2027-01-08. `turn` is the date's place in the agreed order.
table Dated  | written: Str | turn: Int {
  last_year  | "31/12/2026" | 1
  sixth      | "2027-01-06" | 2
  also_sixth | "6/1/2027,"  | 2
  today      | "08/01/2027" | 3
  missing    | ""           | undated
  tomorrow   | "2027-01-09" | undated
  impossible | "29/2/2026"  | undated
  short_year | "6/1/27"     | undated
}

const undated = 4

// A doubt may come before the terms, after them, or after the passage.
table Hedge | before: Str | after: Str | at_end: Str {
  talvez    | "talvez "   | ""         | ""
  of_terms  | ""          | "?"        | ""
  of_words  | ""          | ""         | " (?)"
}

data Sentence { text: Text, is_off: Bool, is_unnamed: Bool }
data Later { date: Dated, stated: Stated, hedge: Hedge?, first: Count, more: Count }

// Each sentence has four words that no other has, and follows a mark. No mark closes what isn't
// open.
fn hold_interview(marked: [Stated], edit text: Text) -> List<Sentence> {
  var sentences = List<Sentence>(), open = [0, 0]
  for n, stated in marked {
    edit count = open[if stated.is_about_name { 1 } else { 0 }]
    if stated.restricts or count > 0 {
      count += if stated.restricts { 1 } else { -1 }
      text.add("[{stated.mark}] ")
    }

    said = "b{n} c{n} d{n} e{n}"
    text.add("{said}.\n")
    sentences.push(Sentence { text: said, is_off: open[0] > 0, is_unnamed: open[1] > 0 })
  }

  sentences
}

fn Later.mark(self) -> Text {
  terms = "{@hedge?.before else ""}{@stated.mark}{@hedge?.after else ""}"
  passage = "\"b{@first}\" até \"e{@first + @more}\"{@hedge?.at_end else ""}"
  "[depois {@date.written} {terms}: {passage}]\n"
}

fn agree_later(changes: [Later], edit sentences: List<Sentence>, edit text: Text) {
  possible = changes.filter(change => change.first + change.more < sentences.size)
  for change in possible { text.add(change.mark()) }

  for turn in 1..=undated {
    for change in possible.filter(each => each.date.turn == turn) {
      is_unclear = turn == undated or change.hedge is not none
      if is_unclear and not change.stated.restricts { continue }
      for n in change.first..=change.first + change.more {
        if change.stated.is_about_name {
          sentences[n].is_unnamed = change.stated.restricts
        } else {
          sentences[n].is_off = change.stated.restricts
        }
      }
    }
  }
}

fn compare(marked: [Stated], changes: [Later]) {
  var text = "[fonte: Ana]\n"
  var sentences = hold_interview(marked, edit text)
  agree_later(changes, edit sentences, edit text)

  notes = notes_of(text)
  shared = share.shareable_copy(notes).replace(".", " ").words().map(word => "{word}")
  var expected = List<Text>()
  for sentence in sentences {
    sign = if sentence.is_off { "-" } else if sentence.is_unnamed { "~" } else { "" }
    for word in sentence.text.words() {
      expected.push("{sign}{word}")
      expect shared.has(word) == not sentence.is_off
    }

    expect findings.find(Draft(sentence.text), notes, 4).is_empty() == not sentence.is_off
    expect findings.find(Draft("Ana: {sentence.text}"), notes, 4).is_empty() == sign.is_empty()
  }

  expect outline(text) == expected.join(" ")
}

test "terms, the copy and the check all match the model" (
  marked: List<Stated>,
  changes: List<Later>,
) {
  compare(marked, changes)
}

test "they match for a release and a withdrawal of one sentence, with any dates and doubts" {
  (restrict, release) = each((Stated.off, Stated.on), (Stated.unnamed, Stated.named))
  hedge: Hedge? = if each(true, false) { each(Hedge.all) } else { none }
  withdrawal = Later { date: each(Dated.all), stated: restrict, hedge, first: 0, more: 0 }
  released = Later { date: each(Dated.all), stated: release, hedge, first: 0, more: 1 }
  compare([release, restrict], each([withdrawal, released], [released, withdrawal]))
}

test "many agreements of one day keep their written order" {
  changes = List.filled_by(each(200, 201), n => {
    date = if n % 3 == 0 { Dated.last_year } else { :sixth }
    stated = if n % 2 == 0 { Stated.off } else { :on }
    Later { date, stated, hedge: none, first: n % 5, more: 0 }
  })

  compare([Stated.on; 5], changes)
}
