// Works out which of a draft's words were taken from the notes, and on what terms they were given.
import ./drafts { Draft }
import ./notes { Notes }
import ./runs { Run }
import ./spans { Span }
import ./terms { Standing, Terms }
import ./words { Word }

// `in_draft` and `in_notes` are ranges of words, which all have the same terms.
pub data Borrowing { in_draft: Span, in_notes: Span, standing: Standing }

// Any two sentences might begin with one of these, so by itself it shows nothing.
const function_words: List<Text> = [
  "a", "as", "o", "os", "um", "uma", "e", "de", "do", "da", "em", "no", "na", "que", "the", "an",
  "and",
]

fn numbered(said: [Word], edit numbers: Map<Text, Size>) -> List<Size> {
  said.map(word => numbers.get_or_insert(word.key, numbers.size))
}

fn keys_in(said: [Word], range: Span) -> List<Text> {
  said[range.start..range.end].map(word => word.key)
}

// Divides a range of the notes' words wherever their terms change.
fn by_terms(standings: [Standing], range: Span) -> List<Span> {
  var start = range.start
  standings[range.start..range.end].chunks_by(standing => standing.terms()).map(chunk => {
    start += chunk.size
    Span { start: start - chunk.size, end: start }
  })
}

// A run shorter than `min_words` still counts if it's a whole passage, or a whole quotation.
fn find_runs(draft: Draft, said: [Word], standings: [Standing], min_words: Int) -> List<Run> {
  var numbers = Map<Text, Size>()
  in_notes = numbered(said, edit numbers)
  var found = runs.shared(numbered(draft.words, edit numbers), in_notes, min_words)

  for passage in by_terms(standings, Span { start: 0, end: said.size }) {
    if passage.size() >= min_words { continue }
    for used in words.occurrences(draft.words, keys_in(said, passage)) {
      found.push(Run { draft: used.start, notes: passage.start, size: passage.size() })
    }
  }

  for quotation in draft.quotations() {
    if quotation.size() >= min_words { continue }
    for origin in words.occurrences(said, keys_in(draft.words, quotation)) {
      found.push(Run { draft: quotation.start, notes: origin.start, size: quotation.size() })
    }
  }

  found
}

// A reporter who repeats something in a question doesn't thereby put it on the record.
fn is_from_source(notes: Notes, borrowing: Borrowing) -> Bool {
  notes.transcript.words[borrowing.in_notes.start..borrowing.in_notes.end].all(word => {
    notes.transcript.turn_at(word.span.start)?.role is not some(:question)
  })
}

// Where the very same words were said on two sets of terms, it's unclear which was used, so the
// stricter isn't excused.
fn is_longer_and_looser(other: Borrowing, borrowing: Borrowing) -> Bool {
  other.in_draft.contains(borrowing.in_draft)
    and other.in_draft != borrowing.in_draft
    and other.standing.terms().strictness < borrowing.standing.terms().strictness
}

// `furthest` has the borrowing on each set of terms that reaches furthest into the draft.
fn is_echo(furthest: Map<Terms, Borrowing>, borrowing: Borrowing) -> Bool {
  furthest.get(borrowing.standing.terms()) is some(other)
    and other.in_draft.contains(borrowing.in_draft)
}

// Keeps one origin for each use, where the source said the same words more than once.
fn without_echoes(notes: Notes, candidates: [Borrowing]) -> List<Borrowing> {
  var kept = List<Borrowing>(), furthest_kept = Map<Terms, Borrowing>()
  var excuses = Map<Terms, Borrowing>()
  for borrowing in candidates.sorted_by(
    each => (each.in_draft.start, -each.in_draft.end, each.in_notes.start)
  ) {
    if excuses.any((_, other) => is_longer_and_looser(other, borrowing)) { continue }

    // An answer is an excuse even if it isn't kept, because a question had its words first.
    if not is_echo(excuses, borrowing) and is_from_source(notes, borrowing) {
      excuses[borrowing.standing.terms()] = borrowing
    }

    if not is_echo(furthest_kept, borrowing) {
      furthest_kept[borrowing.standing.terms()] = borrowing
      kept.push(borrowing)
    }
  }

  kept
}

// Returns what the draft took from the notes, in the draft's order.
pub fn find(draft: Draft, notes: Notes, min_words: Int) -> List<Borrowing> {
  said = notes.transcript.words
  standings = said.map(word => notes.standing_of(word))
  var candidates = List<Borrowing>()
  for run in find_runs(draft, said, standings, min_words) {
    for part in by_terms(standings, Span { start: run.notes, end: run.notes + run.size }) {
      if part.size() == 1 and function_words.has(said[part.start].key) { continue }
      start = run.draft + part.start - run.notes
      in_draft = Span { start, end: start + part.size() }
      candidates.push(Borrowing { in_draft, in_notes: part, standing: standings[part.start] })
    }
  }

  without_echoes(notes, candidates)
}
