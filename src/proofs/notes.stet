// Why a mark that nobody closed leaves a signal in force to the end.
part of notes

proof fn signals_come_no_later(found: [Mark], limit: Size, layout: Layout, transcript: Transcript) {
  require every mark in found { mark.span.start <= limit }
  claim every signal in signals_of(found, layout, transcript) { signal.at <= limit }

  if found.last() is some(last) {
    rest = found[..found.size - 1]
    signals_come_no_later(rest, limit, layout, transcript)
  }
}

proof fn stays_pending(
  found: [Mark],
  asked: Size,
  restriction: Restriction,
  layout: Layout,
  transcript: Transcript,
) {
  require asked < found.size, asks_for(found[asked], restriction)
  require every early in 0..asked { found[early].span.start <= found[asked].span.start }
  require every later in asked..found.size { not firmly_closes(found[later], restriction) }
  claim interview.is_pending(
    signals_of(found, layout, transcript),
    restriction,
    found[asked].span.start,
  )

  from = found[asked].span.start
  (rest, last) = (found[..found.size - 1], found[found.size - 1])
  earlier = signals_of(rest, layout, transcript)
  if asked < rest.size {
    stays_pending(rest, asked, restriction, layout, transcript)
  } else {
    signals_come_no_later(rest, from, layout, transcript)
    interview.surely_open_is_pending(earlier, restriction, from)
  }

  interview.pending_until_closed(
    earlier,
    mark_signals(last, earlier, layout, transcript),
    restriction,
    from,
  )
}
