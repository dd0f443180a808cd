// What the marks mean for each byte of the notes. Only claims use these.
part of notes

// A doubtful pair also gives the signals that protect as its firm terms would.
spec fn change_signals(change: Change, stated: Wording, at: Size, doubted_from: Size) -> [Signal] {
  restriction = change.restriction
  opening = Signal { at, restriction, action: :opens }
  doubt = Signal { at, restriction, action: :doubts(doubted_from) }
  match (change.applies, stated.is_hedged, stated.changes.size > 1) {
    (true, false, _) => [opening]
    (true, true, false) => [doubt]
    (true, true, true) => [doubt, opening]
    (false, false, _) => [Signal { at, restriction, action: :closes }]
    (false, true, false) => []
    (false, true, true) => [Signal { at, restriction, action: :may_close }]
  }
}

spec fn mark_signals(
  mark: Mark,
  earlier: [Signal],
  layout: Layout,
  transcript: Transcript,
) -> [Signal] {
  at = mark.span.start
  from = doubt_start(layout, transcript, at)
  match mark.meaning {
    :terms(stated) => stated.changes.flat_map(change => change_signals(change, stated, at, from))
    :unmarked(restriction) if interview.sure_depth(earlier, restriction, earlier.size) == 0 => [
      Signal { at, restriction, action: :doubts(from) },
    ]
    else => []
  }
}

spec fn signals_of(found: [Mark], layout: Layout, transcript: Transcript) -> [Signal] {
  last = found.last() else return []
  earlier = signals_of(found[..found.size - 1], layout, transcript)
  earlier + mark_signals(last, earlier, layout, transcript)
}

spec fn has_unreadable(found: [Mark]) -> Bool {
  any mark in found { mark.meaning is :unreadable }
}

spec fn has_agreement(found: [Mark], agreement: Agreement) -> Bool {
  any mark in found { mark.meaning is :later(written) and written == agreement }
}

// `agreed` has the marks' agreements and no others, in the agreed order.
spec fn are_agreements_of(agreed: [Placed], found: [Mark]) -> Bool {
  agreements.is_in_agreed_order(agreed)
    and (every placed in agreed { has_agreement(found, placed.agreement) })
    and every mark in found {
      if mark.meaning is :later(written) {
        any placed in agreed { placed.agreement == written }
      }
    }
}

// An unreadable mark overrides the agreements, and they override the interview.
spec fn Reading.restricts(self, restriction: Restriction, at: Int) -> Bool {
  has_unreadable(@marks)
    or (agreements.last_verdict(@agreed, restriction, at)
      else interview.restricts(@signals, @body, restriction, at))
}
