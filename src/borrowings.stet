// Works out which of a draft's words were taken from the notes, and on what terms they were given.
part taken

import ./drafts { Draft }
import ./notes { Notes }
import ./readings { Reading }
import ./runs { Run }
import ./spans { Span }
import ./terms { Standing, Terms }
import ./words { Word }

// `in_draft` and `in_notes` are ranges of words, from the first that's shared to the last. The
// shared words all have the same terms. If `is_abridged`, they were found by skipping comments,
// insertions or marks that can't be read.
pub data Borrowing { in_draft: Span, in_notes: Span, standing: Standing, is_abridged: Bool = false }

// Any two sentences might begin with one of these, so by itself it shows nothing.
const function_words: List<Text> = [
  "a", "as", "o", "os", "um", "uma", "e", "de", "do", "da", "em", "no", "na", "que", "the", "an",
  "and",
]

spec fn is_numbering(numbers: Map<Text, Size>) -> Bool {
  every key, number in numbers {
    number < numbers.size
      and every other_key, other in numbers { number != other or key == other_key }
  }
}

fn numbered(said: [Word], edit numbers: Map<Text, Size>) -> List<Size> {
  proved require is_numbering(numbers)
  claim is_numbering(numbers) and every key, number in old numbers { numbers.get(key) == number }
  claim result.size == said.size and every at, word in said { numbers.get(word.key) == result[at] }

  said.map(word => numbers.get_or_insert(word.key, numbers.size))
}

fn keys_in(said: [Word], range: Span) -> List<Text> {
  said[range.start..range.end].map(word => word.key)
}

// Divides a range of the notes' words wherever their terms change.
fn by_terms(standings: [Standing], range: Span) -> List<Span> {
  require range.end <= standings.size
  claim every part in result { is_passage_of(standings, range, part) }
  claim every at in range.start..range.end { spans.cover(result, at) }

  var parts = List<Span>(), start = range.start
  for end in range.start + 1..range.end + 1 {
    invariant range.start <= start < end and (end <= range.end or start >= range.end)
    invariant every at in start..min(end, range.end) {
      standings[at].terms() == standings[start].terms()
    }

    invariant if range.start < start < range.end {
      standings[start - 1].terms() != standings[start].terms()
    }

    invariant every at in range.start..start { spans.cover(parts, at) }

    if end == range.end or standings[end].terms() != standings[start].terms() {
      parts.push(Span { start, end })
      start = end
    }
  }

  parts
}

fn long_runs(written: [Word], said: [Word], min_words: Int) -> List<Run> {
  require min_words > 0
  claim every run in result { are_same_words(written, said, run) and run.size >= min_words }
  claim every part: Run {
    if are_same_words(written, said, part) and part.size >= min_words {
      any run in result { run.includes(part) }
    }
  }

  var numbers = Map<Text, Size>()
  in_notes = numbered(said, edit numbers)
  in_draft = numbered(written, edit numbers)

  // Two words get the same number exactly if they're the same word.
  prove every d in 0..written.size {
    every n in 0..said.size {
      (in_draft[d] == in_notes[n]) == (written[d].key == said[n].key)
    }
  }

  runs.shared(in_draft, in_notes, min_words)
}

// Returns each place where the draft has these words of the notes.
fn uses_of(passage: Span, written: [Word], said: [Word]) -> List<Run> {
  spec size = passage.end - passage.start
  claim every run in result {
    are_same_words(written, said, run) and run.notes == passage.start and run.size == size
  }

  claim every run: Run {
    if are_same_words(written, said, run) and run.notes == passage.start and run.size == size {
      result.has(run)
    }
  }

  keys = keys_in(said, passage)
  prove every run: Run {
    if are_same_words(written, said, run) and run.notes == passage.start and run.size == size {
      words.spells(written, Span { start: run.draft, end: run.draft + run.size }, keys)
    }
  }

  words.occurrences(written, keys)
    .map(used => Run { draft: used.start, notes: passage.start, size: passage.size() })
}

// Returns each place where the notes have these words of the draft.
fn origins_of(quotation: Span, written: [Word], said: [Word]) -> List<Run> {
  spec size = quotation.end - quotation.start
  claim every run in result {
    are_same_words(written, said, run) and run.draft == quotation.start and run.size == size
  }

  claim every run: Run {
    if are_same_words(written, said, run) and run.draft == quotation.start and run.size == size {
      result.has(run)
    }
  }

  prove every run: Run {
    if are_same_words(written, said, run) { are_same_words(said, written, run.swapped()) }
  }

  uses_of(quotation, said, written).map(run => run.swapped())
}

// A run shorter than `min_words` still counts if it's a whole passage, or a whole quotation.
fn find_runs(written: Reading, said: Reading, standings: [Standing], min_words: Int) -> List<Run> {
  require min_words > 0, standings.size == said.words.size
  claim every run in result { counts_as_run(run, written, said, standings, min_words) }
  claim every part: Run {
    if counts_as_run(part, written, said, standings, min_words) {
      any run in result { run.includes(part) }
    }
  }

  everything = Span { start: 0, end: said.words.size }
  passages = by_terms(standings, everything) + said.wholes
  prove every part: Span {
    if is_passage_of(standings, everything, part) { passages.has(part) }
  } by {
    prove spans.cover(by_terms(standings, everything), part.start)
  }

  long = long_runs(written.words, said.words, min_words)
  whole = passages
    .filter(passage => passage.size() < min_words)
    .flat_map(passage => uses_of(passage, written.words, said.words))
  quoted = written.wholes
    .filter(quotation => quotation.size() < min_words)
    .flat_map(quotation => origins_of(quotation, written.words, said.words))
  prove every run: Run {
    if are_same_words(written.words, said.words, run)
        and run.size < min_words
        and passages.has(Span { start: run.notes, end: run.notes + run.size }) {
      whole.has(run)
    }
  }

  prove every run: Run {
    if are_same_words(written.words, said.words, run)
        and run.size < min_words
        and written.wholes.has(Span { start: run.draft, end: run.draft + run.size }) {
      quoted.has(run)
    }
  }

  long + whole + quoted
}

// A reporter who writes something in a heading, a question or a comment doesn't thereby put it on
// the record. And a run that skips some words says nothing about their terms.
fn is_from_source(notes: Notes, borrowing: Borrowing) -> Bool {
  claim result == borrowing.is_sources_own(notes)

  said = notes.transcript.words[borrowing.in_notes.start..borrowing.in_notes.end]
  not borrowing.is_abridged and said.all(word => not notes.may_be_reporters(word))
}

// Where the very same words were said on two sets of terms, it's unclear which was used, so the
// stricter isn't excused.
fn is_longer_and_looser(other: Borrowing, borrowing: Borrowing) -> Bool {
  other.in_draft.contains(borrowing.in_draft)
    and other.in_draft != borrowing.in_draft
    and other.standing.terms().strictness < borrowing.standing.terms().strictness
}

// Returns the sources whose names mustn't be beside these words.
pub fn Borrowing.protected(self, notes: Notes) -> List<Size> {
  claim every source: Size { result.has(source) == @protects(source, notes) }

  if @standing.terms() is not :unnamed { return [] }
  notes.transcript.cast.sources_where(source => notes.transcript.protects(@in_notes, source))
}

// `furthest` is the borrowing of its kind that reaches furthest into the draft.
fn is_echo(furthest: read Borrowing?, borrowing: Borrowing) -> Bool {
  furthest is some(other) and other.in_draft.contains(borrowing.in_draft)
}

// Keeps one origin for each use, where the same words were said more than once on the same terms,
// and protect the same sources.
fn without_echoes(notes: Notes, candidates: [Borrowing]) -> List<Borrowing> {
  claim every one in result { candidates.has(one) }
  claim every one in candidates { one.is_accounted_for(result, candidates, notes) }

  var kept = List<Borrowing>(), furthest_kept = Map<(Terms, List<Size>), Borrowing>()
  var excuses = Map<(Terms, Size), Borrowing>()
  in_order =
    candidates.sorted_by(each => (each.in_draft.start, -each.in_draft.end, each.in_notes.start))
  for index, borrowing in in_order {
    invariant every kind, one in furthest_kept {
      kept.has(one)
        and one.standing.terms() == kind.0
        and every source in kind.1 { one.protects(source, notes) }
    }

    invariant every key, one in excuses {
      candidates.has(one)
        and one.is_sources_own(notes)
        and notes.transcript.is_all_by(one.in_notes, key.1)
    }

    invariant every one in in_order[..index] { one.is_accounted_for(kept, candidates, notes) }

    given = borrowing.standing.terms()
    if notes.transcript.sole_source(borrowing.in_notes) is some(source) {
      if excuses.any((key, other) => key.1 == source and is_longer_and_looser(other, borrowing)) {
        continue
      }

      // An answer is an excuse even if it isn't kept, because a question had its words first.
      if not is_echo(excuses.get((given, source)), borrowing) and is_from_source(notes, borrowing) {
        excuses[(given, source)] = borrowing
      }
    }

    kind = (given, borrowing.protected(notes))
    if not is_echo(furthest_kept.get(kind), borrowing) {
      furthest_kept[kind] = borrowing
      kept.push(borrowing)
    }
  }

  kept
}

// Divides a run wherever the terms of its words change.
fn parts_of(run: Run, said: [Word], standings: [Standing]) -> List<Borrowing> {
  claim every one in result { one.is_part_of(run, said, standings) }
  claim every used: Borrowing {
    if used.is_part_of(run, said, standings) {
      any one in result { one.includes(used) }
    }
  }

  range = Span { start: run.notes, end: run.notes + run.size }
  parts = by_terms(standings, range)
  prove every used: Borrowing {
    if used.lies_in(run) { spans.cover(parts, used.in_notes.start) }
  }

  var found = List<Borrowing>()
  for index, part in parts {
    invariant every used: Borrowing {
      if used.is_part_of(run, said, standings)
          and spans.cover(parts[..index], used.in_notes.start) {
        any one in found { one.includes(used) }
      }
    }

    if part.size() == 1 and function_words.has(said[part.start].key) { continue }
    start = run.draft + part.start - run.notes
    in_draft = Span { start, end: start + part.size() }
    found.push(Borrowing { in_draft, in_notes: part, standing: standings[part.start] })
  }

  found
}

fn all_taken(
  written: Reading,
  said: Reading,
  standings: [Standing],
  min_words: Int,
) -> List<Borrowing> {
  require min_words > 0, standings.size == said.words.size
  claim every one in result { one.is_in_a_run(written, said, standings, min_words) }
  claim every used: Borrowing {
    if used.is_in_a_run(written, said, standings, min_words) {
      any one in result { one.includes(used) }
    }
  }

  found = find_runs(written, said, standings, min_words)

  found.flat_map(run => parts_of(run, said.words, standings))
}

// Turns ranges of the two readings' words into ranges of the whole texts'.
fn Borrowing.in_texts(self, written: Reading, said: Reading) -> Borrowing {
  claim result.is_read_as(self, written, said)

  Borrowing {
    in_draft: written.in_text(@in_draft),
    in_notes: said.in_text(@in_notes),
    standing: @standing,
    is_abridged: written.is_abridged or said.is_abridged,
  }
}

fn taken_between(written: Reading, said: Reading, notes: Notes, min_words: Int) -> List<Borrowing> {
  proved require every word in said.words { word.span.start < word.span.end }
  claim every one in result { one.is_taken_between(written, said, notes, min_words) }
  claim every used: Borrowing {
    if used.is_taken_between(written, said, notes, min_words) {
      any one in result { one.includes(used) }
    }
  }

  standings = said.words.map(word => notes.standing_of(word))
  prove standings == final_standings(notes, said.words)
  all_taken(written, said, standings, min_words).map(one => one.in_texts(written, said))
}

fn readings_of(notes: Notes) -> List<Reading> {
  claim are_all_ways(result, notes)

  both = spans.merged(notes.comments + notes.unreadable)
  var ways =
    readings.skipping_each(notes.transcript.words, [[], notes.comments, notes.unreadable, both])
  enclosures = notes.enclosures()
  for edit reading in ways {
    reading.wholes = enclosures.filter_map(bytes => words.range_in(reading.words, bytes))
  }

  ways
}

fn taken_in_any_reading(draft: Draft, notes: Notes, min_words: Int) -> List<Borrowing> {
  claim every one in result { one.is_taken(draft, notes, min_words) }
  claim every used: Borrowing {
    if used.is_taken(draft, notes, min_words) {
      any one in result { one.includes(used) }
    }
  }

  var found = List<Borrowing>()
  for said in readings_of(notes) {
    for written in draft.readings { found.append(taken_between(written, said, notes, min_words)) }
  }

  found
}

// Returns what the draft took from the notes, in the draft's order.
pub fn find(draft: Draft, notes: Notes, min_words: Int) -> List<Borrowing> {
  claim every one in result { one.is_taken(draft, notes, min_words) }
  claim every used: Borrowing {
    if used.is_taken(draft, notes, min_words) {
      used.is_excused(draft, notes, min_words) or any one in result { one.answers_for(used, notes) }
    }
  }

  without_echoes(notes, taken_in_any_reading(draft, notes, min_words))
}
