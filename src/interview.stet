// Follows the marks that were made during the interview, to find how far each restriction reaches.
import ./spans { Span }
import ./terms { Restriction, Ruling }
import ./warnings { Warning }

pub type Action =
  | opens
  | closes
  | doubts(from: Size)  // A restriction may have been meant, from as early as this.
  | may_close           // A closing may have been meant. It ends nothing.

// What a mark does to one restriction. Lists of signals are in the order of the notes.
pub data Signal { at: Size, restriction: Restriction, action: Action }

// Counts the openings that are still waiting to be closed after `signals`.
fn open_count(signals: [Signal], restriction: Restriction, closes: fn(Action) -> Bool) -> Int {
  claim if result > 0 { signals.any(signal => signal.restriction == restriction) }

  var count = 0
  for signal in signals {
    if signal.restriction != restriction { continue }
    if signal.action is :opens { count += 1 }
    if closes(signal.action) and count > 0 { count -= 1 }
  }

  count
}

// Returns true if an opening is waiting even if every closing that's in doubt was meant.
pub fn is_surely_open(signals: [Signal], restriction: Restriction) -> Bool {
  open_count(signals, restriction, action => action is :closes | :may_close) > 0
}

spec fn is_closed_later(signals: [Signal], index: Size, at: Int) -> Bool {
  any later in index + 1..signals.size {
    signals[later].action is :closes
      and signals[later].restriction == signals[index].restriction
      and signals[later].at == at
  }
}

// Each opening needs a closing of its own: after [off] [off] [on], the first is still in force.
// A doubt ends at the first closing.
fn closed_at(signals: [Signal], index: Size) -> Size? {
  require index < signals.size
  claim if result is some(at) { is_closed_later(signals, index, at) }

  var inner = 0
  for later in index + 1..signals.size {
    signal = signals[later]
    if signal.restriction != signals[index].restriction { continue }
    match signal.action {
      :opens => inner += 1
      :closes if inner > 0 and signals[index].action is :opens => inner -= 1
      :closes => return signal.at
      :doubts(_) | :may_close => {}
    }
  }

  none
}

// A closing with nothing open suggests that the opening was forgotten. That could have been
// anywhere since the last mark about this restriction.
fn unopened_span(earlier: [Signal], closing: Signal, body: Span) -> Span? {
  if open_count(earlier, closing.restriction, action => action is :closes) > 0 { return none }
  previous = earlier.last_where(signal => {
    signal.restriction == closing.restriction and signal.action is not :may_close
  })

  if previous?.action is some(:doubts(_)) { return none }
  start = previous?.at else body.start
  if start < closing.at { Span { start, end: closing.at } } else { none }
}

fn restricted_span(signals: [Signal], index: Size, body: Span) -> Span? {
  signal = signals[index]
  match signal.action {
    :opens => Span { start: signal.at, end: closed_at(signals, index) else body.end }
    :doubts(from) => Span { start: from, end: closed_at(signals, index) else body.end }
    :closes | :may_close => unopened_span(signals[..index], signal, body)
  }
}

// Returns what signal `index` restricts. `body` runs from the notes' first word to their end.
pub fn ruling(signals: [Signal], index: Size, body: Span) -> Ruling? {
  require index < signals.size

  // Nothing that's marked during the interview releases a passage.
  claim if result is some(made) {
    made.applies and made.restriction == signals[index].restriction
  }

  // A restriction lasts until a later mark closes that restriction, or else to the end.
  claim if signals[index].action is :opens | :doubts(_) {
    result is some(made)
      and made.span.start
        == (if signals[index].action is :doubts(from) { from } else { signals[index].at })
      and (made.span.end == body.end or is_closed_later(signals, index, made.span.end))
  }

  // If the first mark about a restriction is a closing, it restricts all the words before it.
  spec is_first = every earlier in 0..index {
    signals[earlier].restriction != signals[index].restriction
  }

  claim if signals[index].action is :closes | :may_close
      and is_first
      and body.start < signals[index].at {
    result is some(made) and made.span == Span { start: body.start, end: signals[index].at }
  }

  signal = signals[index]
  span = try restricted_span(signals, index, body)
  Ruling { span, restriction: signal.restriction, applies: true, mark_at: signal.at }
}

pub fn warning(signals: [Signal], index: Size, body: Span) -> Warning? {
  Signal { at, restriction, action } = signals[index]
  span = try restricted_span(signals, index, body)
  match action {
    :closes | :may_close => Warning { at, problem: :never_opened }
    :doubts(_) => Warning { at, problem: :hedged_restriction }
    :opens if span.end < body.end => none
    :opens if restriction is :off_record => Warning { at, problem: :unclosed_off }
    :opens => Warning { at, problem: :unclosed_unnamed }
  }
}
