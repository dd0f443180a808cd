// What the tests share.
import time { Date }
import ./notes { Notes }
import ./share
import ./speakers { Speaker }
import ./terms { Restriction }
import ./warnings { Problem }
import ./words

pub fn notes_of(text: Str) -> Notes { Notes(text, today: Date { year: 2027, month: 1, day: 8 }) }

// Lists the notes' words, with - before each that's off the record, and ~ before each unnamed one.
pub fn outline(text: Str) -> Text {
  notes_of(text).stretches
    .flat_map(stretch => {
      sign = match stretch.standing.terms() {
        :on_record => ""
        :unnamed => "~"
        :off_record => "-"
      }

      words.keys(stretch.span.of(text)).map(key => "{sign}{key}")
    })
    .join(" ")
}

pub fn problems(text: Str) -> List<Problem> {
  notes_of(text).warnings.map(warning => warning.problem)
}

pub fn copy_of(text: Str) -> Text { share.shareable_copy(notes_of(text)) }

// Lists the words that count as speech.
pub fn said_in(text: Str) -> List<Text> { notes_of(text).transcript.words.map(word => word.key) }

// Lists whether each word that's one of `keys` has the restriction.
pub fn protection(notes: Notes, restriction: Restriction, keys: [Text]) -> List<Bool> {
  notes.transcript.words
    .filter(word => keys.has(word.key))
    .map(word => notes.standing_of(word).has(restriction))
}

// Each word that's one of `keys` has every restriction in `text` that it has in `other`.
pub fn expect_as_protective(text: Str, other: Str, keys: [Text]) {
  (notes, other_notes) = (notes_of(text), notes_of(other))
  for restriction in Restriction.all {
    protected = protection(notes, restriction, keys)
    for index, is_protected_in_other in protection(other_notes, restriction, keys) {
      expect protected[index] or not is_protected_in_other
    }
  }
}

pub fn speakers_in(text: Str) -> List<Speaker> {
  notes_of(text).transcript.turns.map(turn => turn.label.speaker)
}

// The terms that a generated mark may state.
pub table Stated | mark: Str  | is_about_name: Bool | restricts: Bool {
  off            | "off"      | false               | true
  on             | "on"       | false               | false
  unnamed        | "sem nome" | true                | true
  named          | "com nome" | true                | false
}
