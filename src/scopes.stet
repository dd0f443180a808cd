// How far an agreement may reach into its passage, given who made it and who spoke there.
import ./passages { Passage, Place }
import ./spans { Span }
import ./transcript { Transcript, Turn }
import ./wording { Change }
import ./words

// An agreement changes nothing outside these bytes. `maker` is the source that it names.
pub data Scope {
  maker: Size?,
  to_release: List<Span>,
  to_withhold: List<Span>,
  to_unname: List<Span>,
}

pub fn Scope.of(self, change: Change) -> [Span] {
  match (change.applies, change.restriction) {
    (false, _) => @to_release
    (true, :off_record) => @to_withhold
    (true, :unnamed) => @to_unname
  }
}

// It's the source's answer, and no other source or unknown speaker may have said it.
fn is_own_answer(turn: Turn, source: Size) -> Bool {
  turn.label.speaker == :source(source)
    and turn.possible_speakers.all(other => other == turn.label.speaker or other is :reporter)
}

// Among several sources, a release frees only its maker's answers. With one, it frees all but the
// unknown speakers'.
pub spec fn may_free(transcript: Transcript, maker: Size?, at: Int) -> Bool {
  if not transcript.cast.is_transcript() { return true }
  if transcript.cast.sources.size <= 1 {
    return not any turn in transcript.turns {
      turn.span.has(at) and turn.possible_speakers.has(:unknown)
    }
  }

  maker is some(source) and any turn in transcript.turns {
    turn.span.has(at)
      and turn.label.speaker == :source(source)
      and every other in turn.possible_speakers { other == :source(source) or other is :reporter }
  }
}

// Returns the parts of `passage` that a release may free.
fn releasable(transcript: Transcript, maker: Size?, passage: Span) -> List<Span> {
  claim every at: Size {
    spans.cover(result, at) == (passage.has(at) and may_free(transcript, maker, at))
  }

  if not transcript.cast.is_transcript() { return [passage] }
  turns = transcript.turns.filter(turn => turn.span.overlaps(passage))
  if not transcript.cast.has_several_sources() {
    unknown = turns.filter(turn => turn.possible_speakers.has(:unknown)).map(turn => turn.span)
    return spans.without(passage, unknown)
  }

  source = maker else return []
  own = turns.filter(turn => is_own_answer(turn, source))
  spans.within(spans.merged(own.map(turn => turn.span)), passage)
}

spec fn may_be_answer_of(transcript: Transcript, source: Size, at: Int) -> Bool {
  any turn in transcript.turns {
    turn.span.has(at) and any speaker in turn.possible_speakers {
      speaker is :unknown or speaker == :source(source)
    }
  }
}

// Returns the turns that are the source's or an unknown speaker's, or may be part of one.
fn possible_answers(transcript: Transcript, source: Size) -> List<Span> {
  claim every at: Size {
    spans.cover(result, at) == may_be_answer_of(transcript, source, at)
  }

  turns = transcript.turns.filter(turn => {
    turn.possible_speakers.has(:source(source)) or turn.possible_speakers.has(:unknown)
  })

  spans.merged(turns.map(turn => turn.span))
}

// Returns the text above the first label, unless nothing is said there.
fn above_labels(transcript: Transcript) -> List<Span> {
  first = transcript.turns.first() else return []
  above = Span { start: 0, end: first.span.start }
  if words.range_in(transcript.words, above) is none { [] } else { [above] }
}

// `by` is the name after "por", `place` is where `passage` was found, and the notes have `size`
// bytes.
pub fn Scope.new(
  by: Text?,
  passage: Passage,
  place: Place,
  transcript: Transcript,
  size: Size,
) -> Scope {
  claim result.maker == if by is some(name) { transcript.source_named(name) } else { none }
  claim every at: Size {
    spans.cover(result.to_release, at)
      == (place.to_release is :certain(span)
        and span.has(at)
        and may_free(transcript, result.maker, at))
  }

  // Only a restriction of everything is narrowed, and only by a name that's beyond doubt.
  claim every at in 0..size {
    if passage is :everything
        and result.maker is some(source)
        and by is some(name)
        and not name.has('?') {
      is_answer = may_be_answer_of(transcript, source, at)
      spans.cover(result.to_unname, at) == is_answer
        and spans.cover(result.to_withhold, at)
          == (is_answer or spans.cover(above_labels(transcript), at))
    } else {
      spans.cover(result.to_unname, at) and spans.cover(result.to_withhold, at)
    }
  }

  maker = if by is some(name) { transcript.source_named(name) } else { none }
  to_release = if place.to_release is :certain(span) {
    releasable(transcript, maker, span)
  } else {
    List<Span>()
  }

  // A restriction whose maker is in doubt may be anyone's.
  if passage is :everything and maker is some(source) and by is some(name) and not name.has('?') {
    answers = possible_answers(transcript, source)
    return Scope {
      maker,
      to_release,
      to_withhold: spans.merged(above_labels(transcript) + answers),
      to_unname: answers,
    }
  }

  whole = Span { start: 0, end: size }
  Scope { maker, to_release, to_withhold: [whole], to_unname: [whole] }
}
