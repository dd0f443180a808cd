// How far an agreement may reach into its passage, given who made it and who spoke there.
import ./passages { Place }
import ./spans { Span }
import ./transcript { Transcript, Turn }
import ./wording { Change }

// An agreement changes nothing outside these bytes.
pub data Scope { to_release: List<Span>, to_restrict: List<Span> }

pub fn Scope.of(self, change: Change) -> [Span] {
  if change.applies { @to_restrict } else { @to_release }
}

// It's the source's answer, and no other source or unknown speaker may have said it.
fn is_own_answer(turn: Turn, source: Size) -> Bool {
  turn.speaker == :source(source)
    and turn.possible_speakers.all(other => other == turn.speaker or other is :reporter)
}

// Returns the parts of `passage` that a release may free.
fn releasable(transcript: Transcript, maker: Size?, passage: Span, size: Size) -> List<Span> {
  turns = transcript.turns.filter(turn => turn.span.overlaps(passage))
  if not transcript.cast.has_several_sources() {
    unknown = turns.filter(turn => turn.possible_speakers.has(:unknown))
    return spans.within(spans.around(unknown.map(turn => turn.span), size), passage)
  }

  source = maker else return []
  own = turns.filter(turn => is_own_answer(turn, source))
  spans.within(spans.merged(own.map(turn => turn.span)), passage)
}

// `by` is the name after "por", and the notes have `size` bytes.
pub fn Scope.new(by: Text?, place: Place, transcript: Transcript, size: Size) -> Scope {
  maker = if by is some(name) { transcript.source_named(name) } else { none }
  Scope {
    to_release: if place.to_release is :certain(passage) {
      releasable(transcript, maker, passage, size)
    } else {
      []
    },
    to_restrict: [Span { start: 0, end: size }],
  }
}
