// Decides where the copy adds a line end. Only a transcript's turns need one, so that their words
// don't stand under the label above.
part of share

// Returns whether each of the plan's excerpts, which are in `parts`, has to begin a line.
fn line_starts(notes: Notes, plan: Plan, parts: [Excerpt]) -> List<Bool> {
  claim if not notes.transcript.cast.is_transcript()
      and plan.given_labels.all(given => given is none) {
    result.size == parts.size and not result.has(true)
  }

  List.filled_by(parts.size, index => begins_line(notes, plan, parts, index))
}

fn begins_line(notes: Notes, plan: Plan, parts: [Excerpt], index: Size) -> Bool {
  if plan.given_labels[index] is not none { return true }
  if not notes.transcript.cast.is_transcript() or parts[index] is :withheld { return false }

  // Neither rule covers the other. The first holds with no gap, as when a mark has the line end,
  // and the second holds for a turn that shows no words.
  span = plan.stretches[index].span
  has_lost_line_end(notes, span) or (begins_turn(notes, span) and follows_gap(plan, parts, index))
}

// Returns true if `span` has the first thing that a turn shows, that turn shows its label and some
// words, and the line end above it is withheld or is inside a mark.
fn has_lost_line_end(notes: Notes, span: Span) -> Bool {
  first = captions.filled_parts(notes, span).first() else return false
  turn = notes.transcript.turn_at(first.span.start) else return false
  up_to_first = Span { ..turn.span, end: first.span.end }
  first.span.start <= turn.label.name_at()
    and hides_line_end_above(notes, turn.span.start)
    and captions.filled_parts(notes, up_to_first).first_where(captions.is_shown) == first
    and captions.shows_label(notes, turn)
    and captions.shows_speech(notes, turn)
}

fn hides_line_end_above(notes: Notes, at: Size) -> Bool {
  start = notes.layout.line_starts[notes.layout.line(at) - 1]
  start > 0
    and not captions.stretches_in(notes, Span { start: start - 1, end: start })
      .any(captions.is_shown)
}

// Returns true if the first thing that `span` shows is a transcript's turn, on its first line.
fn begins_turn(notes: Notes, span: Span) -> Bool {
  turn = notes.transcript.turn_from(span.start) else return false
  span.has(turn.span.start)
    and notes.layout.line(span.start) == notes.layout.line(turn.span.start)
    and not notes.text[span.start..turn.span.start].char_list().any(shows)
}

// Returns true if only spaces come between a gap and excerpt `index`. A reader can't tell the
// notes' own "[...]" from a gap, so that counts too.
fn follows_gap(plan: Plan, parts: [Excerpt], index: Size) -> Bool {
  for above, part in reverse parts[..index] {
    if part is :withheld { return true }
    shown = part.shown().trim_chars(spaces)
    if not shown.is_empty() { return part is :on_record(_) and shown.ends_with("[...]") }
    if plan.given_labels[above] is not none { return false }
  }

  false
}
