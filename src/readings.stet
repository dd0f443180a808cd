// Words in brackets may be part of a sentence or may interrupt it, so a text is read both with them
// and without them.
import ./spans { Span }
import ./words { Word }

pub type Reading {
  pub readonly words: List<Word>,
  pub readonly places: List<Size>,  // where each of them is among all of the text's words
  pub readonly is_abridged: Bool,
  pub wholes: List<Span> = [],  // ranges of `words` that make a run, however short they are
}

// Reads those of a text's words that are outside `skipped`, which are in order.
fn Reading.new(all: [Word], skipped: [Span]) -> Reading {
  var kept = List<Word>(), places = List<Size>()
  for at, word in all {
    if spans.any_contains(skipped, word.span) { continue }
    kept.push(word)
    places.push(at)
  }

  Reading { words: kept, places, is_abridged: kept.size < all.size }
}

// Returns the reading with the words in `bracketed`, and then the one without them if it differs.
pub fn with_and_without(all: [Word], bracketed: [Span]) -> List<Reading> {
  if all.any(word => spans.any_contains(bracketed, word.span)) {
    [Reading(all, []), Reading(all, bracketed)]
  } else {
    [Reading(all, [])]
  }
}

// Returns the range of the text's words from the first of `range` to its last.
pub fn Reading.in_text(self, range: Span) -> Span {
  Span { start: @places[range.start], end: @places[range.end - 1] + 1 }
}
