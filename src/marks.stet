// Finds the marks in a reporter's notes. A mark is anything in square brackets.
import ./spans { Span }
import ./wording { Change }

pub type Meaning = changes(List<Change>) | unknown

pub data Mark { span: Span, meaning: Meaning }

fn meaning_of(content: Str) -> Meaning {
  if wording.read_changes(content) is some(changes) { :changes(changes) } else { :unknown }
}

// Returns the marks in order. They don't nest or overlap.
pub fn find(text: Str) -> List<Mark> {
  var found = List<Mark>(), opened_at: Size? = none
  for at, byte in text.bytes {
    if byte == '[' { opened_at = at }
    if byte == ']' and opened_at is some(start) {
      found.push(Mark {
        span: Span { start, end: at + 1 },
        meaning: meaning_of(text[start + 1..at]),
      })

      opened_at = none
    }
  }

  found
}
