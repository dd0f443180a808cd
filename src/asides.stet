// A transcriber's asides, such as [risos] or [00:12:30]. They aren't speech, so words are compared
// as if they weren't there, in the notes, in an agreement and in a draft.
import ./spans { Span }
import ./words { Word }

const listed: List<Text> = [
  "risos", "riso", "ri", "pausa", "silencio", "choro", "chora", "suspiro", "inaudivel", "sic",
  "laughs", "laughter", "pause", "silence", "cries", "sighs", "inaudible",
]

const clock_bytes = ascii_set("0123456789:")

pub fn is_aside(content: Str) -> Bool {
  is_time = content.has(':') and content.bytes.all(byte => clock_bytes.has(byte))
  is_time or content == "..." or content == "…" or listed.has(words.keys(content).join(" "))
}

// Returns the time with no brackets that begins at `word`, such as 0:15, if one does.
pub fn bare_time_at(text: Str, word: Word) -> Span? {
  start = word.span.start
  time = text[start..text.skip(start, clock_bytes)].trim_chars(":")
  if time.has(':') { Span { start, end: start + time.size } } else { none }
}

// Returns the asides in order. One text may have (risos) where another has [risos].
pub fn find(text: Str) -> List<Span> {
  var found = List<Span>(), opened: Size? = none
  for at, byte in text.bytes {
    if byte is '[' | '(' {
      opened = at
    } else if byte is ']' | ')' and opened.take() is some(start) {
      if is_aside(text[start + 1..at].trim()) { found.push(Span { start, end: at + 1 }) }
    }
  }

  found
}

// Returns those of `text`'s words that aren't in an aside.
pub fn leave_out(text: Str, written: [Word]) -> List<Word> {
  claim if words.are_in_order(written) { words.are_in_order(result) }

  found = find(text)
  written.filter(word => not spans.any_contains(found, word.span))
}

pub fn spoken_words(text: Str) -> List<Word> {
  claim words.are_in_order(result)

  leave_out(text, words.split(text))
}
