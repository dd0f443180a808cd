// What the marks mean for each byte of the notes, and what a source can therefore count on. Only
// proofs use this part.
part of notes

// A doubtful pair also gives the signals that protect as its firm terms would. So does a lone
// doubtful closing, if there may be nothing for it to close.
spec fn change_signals(
  change: Change,
  stated: Wording,
  at: Size,
  doubted_from: Size,
  earlier: [Signal],
) -> [Signal] {
  restriction = change.restriction
  opening = Signal { at, restriction, action: :opens }
  doubt = Signal { at, restriction, action: :doubts(doubted_from) }
  match (change.applies, stated.is_hedged, stated.changes.size > 1) {
    (true, false, _) => [opening]
    (true, true, false) => [doubt]
    (true, true, true) => [doubt, opening]
    (false, false, _) => [Signal { at, restriction, action: :closes }]
    (false, true, false) if interview.sure_depth(earlier, restriction, earlier.size) > 0 => []
    (false, true, _) => [Signal { at, restriction, action: :may_close }]
  }
}

spec fn mark_signals(
  mark: Mark,
  earlier: [Signal],
  layout: Layout,
  transcript: Transcript,
) -> [Signal] {
  at = mark.span.start
  from = doubt_start(layout, transcript, at)
  match mark.meaning {
    :terms(stated) =>
      stated.changes.flat_map(change => change_signals(change, stated, at, from, earlier))
    :unmarked(restriction) if interview.sure_depth(earlier, restriction, earlier.size) == 0 => [
      Signal { at, restriction, action: :doubts(from) },
    ]
    else => []
  }
}

spec fn signals_of(found: [Mark], layout: Layout, transcript: Transcript) -> [Signal] {
  last = found.last() else return []
  earlier = signals_of(found[..found.size - 1], layout, transcript)
  earlier + mark_signals(last, earlier, layout, transcript)
}

spec fn has_unreadable(found: [Mark]) -> Bool {
  any mark in found { mark.meaning is :unreadable }
}

spec fn is_in_notation(found: [Mark], at: Size) -> Bool {
  any mark in found {
    mark.span.has(at) and mark.meaning is :source(_) | :reporter(_) | :terms(_) | :later(_)
  }
}

spec fn has_agreement(found: [Mark], agreement: Agreement) -> Bool {
  any mark in found { mark.meaning is :later(written) and written == agreement }
}

// `agreed` has the marks' agreements and no others, in the agreed order.
spec fn are_agreements_of(agreed: [Placed], found: [Mark]) -> Bool {
  agreements.is_in_agreed_order(agreed)
    and (every placed in agreed { has_agreement(found, placed.agreement) })
    and every mark in found {
      if mark.meaning is :later(written) {
        any placed in agreed { placed.agreement == written }
      }
    }
}

// The comment or wording is written where `made` is in force, and about the same restriction.
spec fn repeats(mark: Mark, made: Ruling) -> Bool {
  mark.meaning is :unmarked(restriction)
    and made.restriction == restriction
    and made.span.has(mark.span.start)
}

// `mark` asks by its last word for all of `made` up to there, as far back as a doubt reaches.
spec fn covers_repeat(
  request: Ruling,
  mark: Mark,
  made: Ruling,
  layout: Layout,
  transcript: Transcript,
) -> Bool {
  request.applies
    and request.restriction == made.restriction
    and request.mark_at == mark.span.end
    and request.span.start <= max(made.span.start, doubt_start(layout, transcript, mark.span.start))
    and request.span.end == mark.span.end
}

// It asks for no more than that.
spec fn is_repeat(
  request: Ruling,
  mark: Mark,
  made: Ruling,
  layout: Layout,
  transcript: Transcript,
) -> Bool {
  repeats(mark, made)
    and covers_repeat(request, mark, made, layout, transcript)
    and request.span.start >= max(made.span.start, doubt_start(layout, transcript, mark.span.start))
}

spec fn Grounds.has_its_requests(self, layout: Layout, transcript: Transcript) -> Bool {
  interview.are_rulings_of(@at_the_time, @signals, @body)
    and (every mark in @marks {
      every made in @at_the_time {
        if repeats(mark, made) {
          any request in @repeats { covers_repeat(request, mark, made, layout, transcript) }
        }
      }
    })
    and every request in @repeats {
      any mark in @marks {
        any made in @at_the_time { is_repeat(request, mark, made, layout, transcript) }
      }
    }
}

spec fn Grounds.requests(self) -> [Ruling] { @at_the_time + @repeats }

spec fn Grounds.verdict(self, placed: Placed, restriction: Restriction, at: Int) -> Bool? {
  placed.agreement.verdict(placed.place, placed.scope, @requests(), restriction, at)
}

// An unreadable mark overrides the agreements, and they override the interview.
spec fn Grounds.restricts(self, restriction: Restriction, at: Int) -> Bool {
  has_unreadable(@marks)
    or (agreements.last_verdict(@agreed, @requests(), restriction, at)
      else interview.restricts(@signals, @body, restriction, at))
}

spec fn Notes.has(self, restriction: Restriction, at: Size) -> Bool {
  terms.standing_at(@rulings, at).has(restriction)
}

// A mark that can't be read puts both restrictions on every byte, whatever else was agreed.
pub proof fn unreadable_mark_withholds_everything(notes: Notes, at: Size) {
  require at < notes.text.size
  require any mark in notes.grounds.marks { mark.meaning is :unreadable }

  claim notes.has(:off_record, at) and notes.has(:unnamed, at)
}

// If all the marks can be read, the latest agreement that speaks of a restriction at a byte decides
// it.
pub proof fn latest_agreement_decides(
  notes: Notes,
  latest: Placed,
  restriction: Restriction,
  at: Size,
) {
  require at < notes.text.size, notes.grounds.agreed.has(latest)
  require not has_unreadable(notes.grounds.marks)
  require notes.grounds.verdict(latest, restriction, at) is not none
  require every other in notes.grounds.agreed {
    other == latest
      or notes.grounds.verdict(other, restriction, at) is none
      or latest.agreement.is_after(other.agreement)
  }

  claim notes.grounds.verdict(latest, restriction, at) == notes.has(restriction, at)

  agreements.last_verdict_is_last(notes.grounds.agreed, notes.grounds.requests(), restriction, at)
}

// The agreement is firm and dated, and lifts this restriction from one certain passage, which has
// this byte above the agreement's mark and in its scope.
spec fn clearly_releases(placed: Placed, restriction: Restriction, at: Size) -> Bool {
  placed.agreement.wording.changes.has(Change { restriction, applies: false })
    and not placed.agreement.wording.is_hedged
    and placed.agreement.date is not none
    and at < placed.agreement.at
    and placed.place.to_release is :certain(span)
    and span.start <= at < span.end
    and spans.cover(placed.scope.to_release, at)
}

spec fn Notes.is_clearly_released(self, restriction: Restriction, at: Size) -> Bool {
  any placed in @grounds.agreed { clearly_releases(placed, restriction, at) }
}

spec fn Notes.is_released_below(
  self,
  restriction: Restriction,
  at: Size,
  written_at: Size,
) -> Bool {
  any placed in @grounds.agreed {
    clearly_releases(placed, restriction, at) and written_at <= placed.agreement.at
  }
}

// Nothing but a clear release takes away what the interview or an agreement restricted.
pub proof fn only_a_clear_release_lifts(notes: Notes, restriction: Restriction, at: Size) {
  require at < notes.text.size
  require interview.restricts(notes.grounds.signals, notes.grounds.body, restriction, at)
    or any placed in notes.grounds.agreed { notes.grounds.verdict(placed, restriction, at) == true }

  claim notes.has(restriction, at) or notes.is_clearly_released(restriction, at)

  agreements.last_verdict_is_last(notes.grounds.agreed, notes.grounds.requests(), restriction, at)
}

// In a transcript, restricted words that an unknown speaker may have said stay restricted. So do
// those that one of several sources may have said, unless that very source released them.
pub proof fn only_their_speaker_releases(
  notes: Notes,
  turn: Turn,
  speaker: Speaker,
  restriction: Restriction,
  at: Size,
) {
  require notes.transcript.cast.is_transcript(), notes.transcript.turns.has(turn)
  require at < notes.text.size, turn.span.has(at), turn.possible_speakers.has(speaker)
  require interview.restricts(notes.grounds.signals, notes.grounds.body, restriction, at)
    or any placed in notes.grounds.agreed { notes.grounds.verdict(placed, restriction, at) == true }

  claim if speaker is :unknown { notes.has(restriction, at) }
  claim if speaker is :source(source) and notes.transcript.cast.sources.size > 1 {
    notes.has(restriction, at) or any placed in notes.grounds.agreed {
      placed.scope.maker == source and clearly_releases(placed, restriction, at)
    }
  }

  only_a_clear_release_lifts(notes, restriction, at)
}

// What a mark, a comment or a wording of the interview restricts is never released from above it.
pub proof fn no_release_undoes_a_mark_below(notes: Notes, index: Size, made: Ruling, at: Size) {
  require at < notes.text.size, index < notes.grounds.signals.size
  require interview.ruling(notes.grounds.signals, index, notes.grounds.body) == made
  require made.span.has(at)

  claim notes.has(made.restriction, at)
    or notes.is_released_below(made.restriction, at, notes.grounds.signals[index].at)

  agreements.last_verdict_is_last(
    notes.grounds.agreed,
    notes.grounds.requests(),
    made.restriction,
    at,
  )
}

// Nor is what a comment or a wording asks for, if its restriction was already open or its "(" is
// above the release.
pub proof fn no_release_undoes_a_repeat_below(notes: Notes, mark: Mark, made: Ruling, at: Size) {
  require at < notes.text.size, notes.grounds.marks.has(mark)
  require notes.grounds.at_the_time.has(made), repeats(mark, made), made.span.has(at)
  require doubt_start(notes.layout, notes.transcript, mark.span.start) <= at < mark.span.end

  claim notes.has(made.restriction, at)
    or notes.is_released_below(made.restriction, at, mark.span.end)

  agreements.last_verdict_is_last(
    notes.grounds.agreed,
    notes.grounds.requests(),
    made.restriction,
    at,
  )
}

spec fn asks_for(mark: Mark, restriction: Restriction) -> Bool {
  match mark.meaning {
    :terms(stated) => stated.changes.has(Change { restriction, applies: true })
    :unmarked(asked) => asked == restriction
    else => false
  }
}

spec fn firmly_closes(mark: Mark, restriction: Restriction) -> Bool {
  mark.meaning is :terms(stated)
    and not stated.is_hedged
    and stated.changes.has(Change { restriction, applies: false })
}

// A restriction that was asked for in any way, and that no firm mark closes, covers every byte from
// there to the end, apart from those that were clearly released.
pub proof fn unclosed_restriction_lasts(
  notes: Notes,
  asked: Size,
  restriction: Restriction,
  at: Size,
) {
  spec found = notes.grounds.marks

  require asked < found.size, asks_for(found[asked], restriction)
  require every later in asked..found.size { not firmly_closes(found[later], restriction) }
  require found[asked].span.start <= at < notes.text.size

  claim notes.has(restriction, at) or notes.is_clearly_released(restriction, at)

  stays_pending(found, asked, restriction, notes.layout, notes.transcript)
  only_a_clear_release_lifts(notes, restriction, at)
}
