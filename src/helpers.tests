import time { Date }
import ./notes { Notes }
import ./warnings { Problem }
import ./words

pub fn notes_of(text: Str) -> Notes { Notes(text, today: Date { year: 2027, month: 1, day: 8 }) }

// Lists the notes' words, with - before each that's off the record, and ~ before each unnamed one.
pub fn outline(text: Str) -> Text {
  notes_of(text).stretches
    .flat_map(stretch => {
      sign = match stretch.standing.terms() {
        :on_record => ""
        :unnamed => "~"
        :off_record => "-"
      }

      words.keys(stretch.span.of(text)).map(key => "{sign}{key}")
    })
    .join(" ")
}

pub fn problems(text: Str) -> List<Problem> {
  notes_of(text).warnings.map(warning => warning.problem)
}
