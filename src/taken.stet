// What it means for a draft to take words from the notes, and to be excused for it. Only proofs use
// this part.
part of borrowings

spec fn are_same_words(written: [Word], said: [Word], run: Run) -> Bool {
  run.size > 0
    and run.draft + run.size <= written.size
    and run.notes + run.size <= said.size
    and every i in 0..run.size { written[run.draft + i].key == said[run.notes + i].key }
}

spec fn all_have_terms(standings: [Standing], part: Span, given: Terms) -> Bool {
  part.start < part.end <= standings.size
    and every at in part.start..part.end { standings[at].terms() == given }
}

// `part` has one set of terms, and reaches as far in `range` as they do.
spec fn is_passage_of(standings: [Standing], range: Span, part: Span) -> Bool {
  range.start <= part.start < part.end <= range.end <= standings.size
    and all_have_terms(standings, part, standings[part.start].terms())
    and (part.start == range.start
      or standings[part.start - 1].terms() != standings[part.start].terms())
    and (part.end == range.end or standings[part.end].terms() != standings[part.start].terms())
}

// The same words are in both texts, and they're enough of them, a whole quotation or a whole
// passage.
spec fn counts_as_run(
  run: Run,
  written: Reading,
  said: Reading,
  standings: [Standing],
  min_words: Int,
) -> Bool {
  are_same_words(written.words, said.words, run)
    and (run.size >= min_words
      or written.wholes.has(Span { start: run.draft, end: run.draft + run.size })
      or said.wholes.has(Span { start: run.notes, end: run.notes + run.size })
      or is_passage_of(
        standings,
        Span { start: 0, end: said.words.size },
        Span { start: run.notes, end: run.notes + run.size },
      ))
}

spec fn Borrowing.lies_in(self, run: Run) -> Bool {
  run.draft <= @in_draft.start < @in_draft.end <= run.draft + run.size
    and @in_notes.start - run.notes == @in_draft.start - run.draft
    and @in_notes.end - run.notes == @in_draft.end - run.draft
}

spec fn Borrowing.is_lone_function_word(self, said: [Word]) -> Bool {
  @in_notes.end == @in_notes.start + 1
    and said.get(@in_notes.start) is some(word)
    and function_words.has(word.key)
}

spec fn final_standings(notes: Notes, said: [Word]) -> [Standing] {
  said.map(word => terms.standing_at(notes.rulings, word.span.start))
}

spec fn Borrowing.is_part_of(self, run: Run, said: [Word], standings: [Standing]) -> Bool {
  @lies_in(run)
    and all_have_terms(standings, @in_notes, @standing.terms())
    and not @is_lone_function_word(said)
}

spec fn Borrowing.is_in_a_run(
  self,
  written: Reading,
  said: Reading,
  standings: [Standing],
  min_words: Int,
) -> Bool {
  any run: Run {
    counts_as_run(run, written, said, standings, min_words)
      and @is_part_of(run, said.words, standings)
  }
}

// `part` has these words as ranges of the two readings.
spec fn Borrowing.is_read_as(self, part: Borrowing, written: Reading, said: Reading) -> Bool {
  written.places.get(part.in_draft.start) == @in_draft.start
    and written.places.get(part.in_draft.end - 1) == @in_draft.end - 1
    and said.places.get(part.in_notes.start) == @in_notes.start
    and said.places.get(part.in_notes.end - 1) == @in_notes.end - 1
    and @standing == part.standing
    and @is_abridged == (written.is_abridged or said.is_abridged)
}

spec fn Borrowing.is_taken_between(
  self,
  written: Reading,
  said: Reading,
  notes: Notes,
  min_words: Int,
) -> Bool {
  any part: Borrowing {
    part.is_in_a_run(written, said, final_standings(notes, said.words), min_words)
      and @is_read_as(part, written, said)
  }
}

// The notes are read with and without their comments, each both with and without the marks that
// can't be read, and in no other way.
spec fn are_all_ways(ways: [Reading], notes: Notes) -> Bool {
  said = notes.transcript.words
  both = spans.merged(notes.comments + notes.unreadable)
  (any way in ways { way.is_of(said, []) })
    and (any way in ways { way.is_of(said, notes.comments) })
    and (any way in ways { way.is_of(said, notes.unreadable) })
    and (any way in ways { way.is_of(said, both) })
    and every way in ways {
      way.is_of(said, [])
        or way.is_of(said, notes.comments)
        or way.is_of(said, notes.unreadable)
        or way.is_of(said, both)
    }
}

// In some reading of each text, these words are all or part of a run, they all have these final
// terms, and they're more than a lone "o" or "de".
pub spec fn Borrowing.is_taken(self, draft: Draft, notes: Notes, min_words: Int) -> Bool {
  any said in readings_of(notes) {
    any written in draft.readings { @is_taken_between(written, said, notes, min_words) }
  }
}

// It has all of the other's words in the draft, on the same terms.
pub spec fn Borrowing.stands_for(self, other: Borrowing) -> Bool {
  @in_draft.start <= other.in_draft.start
    and other.in_draft.end <= @in_draft.end
    and @standing.terms() == other.standing.terms()
}

// It has all of the other's words in both texts.
spec fn Borrowing.includes(self, other: Borrowing) -> Bool {
  @stands_for(other)
    and @in_notes.start <= other.in_notes.start < other.in_notes.end <= @in_notes.end
}

// These words are not for attribution, and the source may have said one of them.
pub spec fn Borrowing.protects(self, source: Size, notes: Notes) -> Bool {
  @standing.terms() is :unnamed
    and source < notes.transcript.cast.sources.size
    and notes.transcript.may_be_from(@in_notes, source)
}

// It stands for the other, and protects every source that the other does.
pub spec fn Borrowing.answers_for(self, other: Borrowing, notes: Notes) -> Bool {
  @stands_for(other) and every source: Size {
    if other.protects(source, notes) { @protects(source, notes) }
  }
}

// Where the notes have any label, a source speaks only in an answer.
spec fn may_be_in_answer(word: Word, notes: Notes) -> Bool {
  notes.transcript.turns.is_empty()
    or (notes.transcript.turn_at(word.span.start) is some(turn) and turn.is_answer())
}

spec fn Borrowing.is_sources_own(self, notes: Notes) -> Bool {
  not @is_abridged and every at in @in_notes.start..@in_notes.end {
    notes.transcript.words.get(at) is some(word)
      and may_be_in_answer(word, notes)
      and not notes.may_be_reporters(word)
  }
}

// It has all of the other's words in the draft and more, on looser terms, and one source said
// all of both.
spec fn Borrowing.excuses(self, other: Borrowing, notes: Notes) -> Bool {
  @in_draft.start <= other.in_draft.start
    and other.in_draft.end <= @in_draft.end
    and @in_draft != other.in_draft
    and (@standing.terms(), other.standing.terms()) is (:on_record, :unnamed)
      | (:on_record | :unnamed, :off_record)
    and @is_sources_own(notes)
    and any source: Size {
      notes.transcript.is_all_by(@in_notes, source)
        and notes.transcript.is_all_by(other.in_notes, source)
    }
}

pub spec fn Borrowing.is_excused(self, draft: Draft, notes: Notes, min_words: Int) -> Bool {
  any other: Borrowing {
    other.is_taken(draft, notes, min_words) and other.excuses(self, notes)
  }
}

spec fn Borrowing.is_accounted_for(
  self,
  kept: [Borrowing],
  candidates: [Borrowing],
  notes: Notes,
) -> Bool {
  (any one in kept { one.answers_for(self, notes) })
    or any other in candidates { other.excuses(self, notes) }
}
