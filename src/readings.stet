// Words in brackets may be part of a sentence or may interrupt it, so a text is read both with them
// and without them.
import ./spans { Span }
import ./words { Word }

pub type Reading {
  pub readonly words: List<Word>,
  pub readonly places: List<Size>,  // where each of them is among all of the text's words
  pub readonly is_abridged: Bool,
  pub wholes: List<Span> = [],  // ranges of `words` that make a run, however short they are
}
  claim @places.size == @words.size
  claim every late in 0..@places.size {
    every early in 0..late { @places[early] < @places[late] }
  }

// It has just those of a text's words that are outside `skipped`, and knows where each of them is.
pub spec fn Reading.is_of(self, all: [Word], skipped: [Span]) -> Bool {
  @is_abridged == (@words.size < all.size)
    and (every index, place in @places { all.get(place) == @words[index] })
    and every at, word in all {
      @places.has(at) == not spans.any_contains(skipped, word.span)
    }
}

// The text is read both with the words in `bracketed` and without them, and in no other way.
pub spec fn are_both_ways(ways: [Reading], all: [Word], bracketed: [Span]) -> Bool {
  1 <= ways.size <= 2 and ways[0].is_of(all, []) and ways[ways.size - 1].is_of(all, bracketed)
}

// Reads those of a text's words that are outside `skipped`, which are in order.
pub fn Reading.new(all: [Word], skipped: [Span]) -> Reading {
  claim result.is_of(all, skipped)

  var kept = List<Word>(), places = List<Size>()
  for at, word in all {
    if spans.any_contains(skipped, word.span) { continue }
    kept.push(word)
    places.push(at)
  }

  Reading { words: kept, places, is_abridged: kept.size < all.size }
}

// Returns the reading with the words in `bracketed`, and then the one without them if it differs.
pub fn with_and_without(all: [Word], bracketed: [Span]) -> List<Reading> {
  claim are_both_ways(result, all, bracketed)

  if all.any(word => spans.any_contains(bracketed, word.span)) {
    [Reading(all, []), Reading(all, bracketed)]
  } else {
    [Reading(all, [])]
  }
}

// Returns the range of the text's words from the first of `range` to its last.
pub fn Reading.in_text(self, range: Span) -> Span {
  Span { start: @places[range.start], end: @places[range.end - 1] + 1 }
}
