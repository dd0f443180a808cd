// Words in brackets may be part of a sentence or may interrupt it, so a text is read both with them
// and without them.
import ./spans { Span }
import ./words { Word }

pub type Reading {
  pub readonly words: List<Word>,
  pub readonly places: List<Size>,  // where each of them is among all of the text's words
  pub readonly is_abridged: Bool,
  pub wholes: List<Span> = [],  // ranges of `words` that make a run, however short they are
}
  claim @places.size == @words.size
  claim every late in 0..@places.size {
    every early in 0..late { @places[early] < @places[late] }
  }

// It has just those of a text's words that are outside `skipped`, and knows where each of them is.
pub spec fn Reading.is_of(self, all: [Word], skipped: [Span]) -> Bool {
  @is_abridged == (@words.size < all.size)
    and (every index, place in @places { all.get(place) == @words[index] })
    and every at, word in all {
      @places.has(at) == not spans.any_contains(skipped, word.span)
    }
}

// The text is read both with the words in `bracketed` and without them, and in no other way.
pub spec fn are_both_ways(ways: [Reading], all: [Word], bracketed: [Span]) -> Bool {
  1 <= ways.size <= 2 and ways[0].is_of(all, []) and ways[ways.size - 1].is_of(all, bracketed)
}

// Returns where a text's words that are outside `skipped` are among all of them.
fn places_outside(all: [Word], skipped: [Span]) -> List<Size> {
  claim every at, word in all { result.has(at) == not spans.any_contains(skipped, word.span) }
  claim every late, place in result {
    place < all.size and every early in 0..late { result[early] < place }
  }

  var places = List<Size>()
  for at, word in all {
    if not spans.any_contains(skipped, word.span) { places.push(at) }
  }

  places
}

// Reads a text once for each of `choices`, which has the bytes to skip, in order. A choice that
// leaves the same words as an earlier one adds no reading.
pub fn skipping_each(all: [Word], choices: [List<Span>]) -> List<Reading> {
  claim every index, way in result {
    any choice in index..choices.size { way.is_of(all, choices[choice]) }
  }

  claim every choice, skipped in choices {
    any index, way in result { index <= choice and way.is_of(all, skipped) }
  }

  var ways = List<Reading>()
  for skipped in choices {
    places = places_outside(all, skipped)
    if ways.any(way => way.places == places) { continue }
    ways.push(Reading {
      words: places.map(at => all[at]),
      is_abridged: places.size < all.size,
      places,
    })
  }

  ways
}

// Returns the range of the text's words from the first of `range` to its last.
pub fn Reading.in_text(self, range: Span) -> Span {
  Span { start: @places[range.start], end: @places[range.end - 1] + 1 }
}
