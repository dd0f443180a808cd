// Follows the marks that were made during the interview, to find how far each restriction reaches.
part proofs/interview

import ./spans { Span }
import ./terms { Restriction, Ruling }
import ./warnings { Warning }

pub type Action =
  | opens
  | closes
  | doubts(from: Size)  // A restriction may have been meant, from as early as this.
  | may_close           // A closing may have been meant. It ends nothing.

// What a mark does to one restriction. Lists of signals are in the order of the notes.
pub data Signal { at: Size, restriction: Restriction, action: Action }

pub spec fn does(signal: Signal, action: Action, restriction: Restriction) -> Bool {
  signal.restriction == restriction and signal.action == action
}

spec fn step(signal: Signal, restriction: Restriction) -> Int {
  if does(signal, :opens, restriction) { return 1 }
  if does(signal, :closes, restriction) { -1 } else { 0 }
}

// How many more of the first `count` signals open the restriction than close it.
spec fn balance(signals: [Signal], restriction: Restriction, count: Int) -> Int {
  decreases count

  if count <= 0 or count > signals.size { return 0 }
  balance(signals, restriction, count - 1) + step(signals[count - 1], restriction)
}

// Signal `index` opens a restriction or doubts one, and none of the first `count` signals ends it.
// An opening lasts while it and those after it outnumber the closings. A doubt lasts until any
// closing.
pub spec fn is_in_force(signals: [Signal], index: Int, count: Int) -> Bool {
  0 <= index < count <= signals.size and match signals[index].action {
    :opens => every later in index + 1..count + 1 {
      balance(signals, signals[index].restriction, later)
        > balance(signals, signals[index].restriction, index)
    }
    :doubts(_) => every later in index + 1..count {
      not does(signals[later], :closes, signals[index].restriction)
    }
    :closes | :may_close => false
  }
}

// After the first `count` signals, an opening of this restriction is still waiting for its closing.
spec fn is_open(signals: [Signal], restriction: Restriction, count: Int) -> Bool {
  any index, signal in signals {
    does(signal, :opens, restriction) and is_in_force(signals, index, count)
  }
}

// How many openings are waiting after the first `count` signals, if every doubtful closing was
// meant.
pub spec fn sure_depth(signals: [Signal], restriction: Restriction, count: Int) -> Int {
  decreases count
  claim 0 <= result <= depth(signals, restriction, count)

  if count <= 0 or count > signals.size { return 0 }
  last = signals[count - 1]
  change = if does(last, :may_close, restriction) { -1 } else { step(last, restriction) }
  max(sure_depth(signals, restriction, count - 1) + change, 0)
}

// Counts the openings that are still waiting to be closed after the first `seen` signals.
fn open_count(
  signals: [Signal],
  seen: Size,
  restriction: Restriction,
  counts_doubtful: Bool,
) -> Int {
  require seen <= signals.size
  claim if counts_doubtful {
    result == sure_depth(signals, restriction, seen)
  } else {
    result == depth(signals, restriction, seen)
  }

  var count = 0
  for index in 0..seen {
    signal = signals[index]
    if signal.restriction != restriction { continue }
    closes = signal.action is :closes or (counts_doubtful and signal.action is :may_close)
    if signal.action is :opens { count += 1 }
    if closes and count > 0 { count -= 1 }
  }

  count
}

// Returns true if an opening is waiting even if every closing that's in doubt was meant.
pub fn is_surely_open(signals: [Signal], restriction: Restriction) -> Bool {
  claim result == (sure_depth(signals, restriction, signals.size) > 0)
  claim if result { is_open(signals, restriction, signals.size) }

  proof depth_says_if_open(signals, restriction, signals.size)
  open_count(signals, signals.size, restriction, counts_doubtful: true) > 0
}

// The closing at `at` is the one that ends signal `index`.
spec fn is_ended_at(signals: [Signal], index: Int, at: Int) -> Bool {
  any later in 0..signals.size {
    is_in_force(signals, index, later)
      and not is_in_force(signals, index, later + 1)
      and does(signals[later], :closes, signals[index].restriction)
      and signals[later].at == at
  }
}

// Each opening needs a closing of its own: after [off] [off] [on], the first is still in force.
// A doubt ends at the first closing.
fn closed_at(signals: [Signal], index: Size) -> Size? {
  require index < signals.size, signals[index].action is :opens | :doubts(_)
  claim if result is some(at) {
    is_ended_at(signals, index, at)
  } else {
    is_in_force(signals, index, signals.size)
  }

  var inner = 0
  for later in index + 1..signals.size {
    spec restriction = signals[index].restriction

    invariant is_in_force(signals, index, later)
    invariant if signals[index].action is :opens {
      inner == balance(signals, restriction, later) - balance(signals, restriction, index + 1)
    }

    signal = signals[later]
    if signal.restriction != signals[index].restriction { continue }
    match signal.action {
      :opens => inner += 1
      :closes if inner > 0 and signals[index].action is :opens => inner -= 1
      :closes => return signal.at
      :doubts(_) | :may_close => {}
    }
  }

  none
}

// Signal `previous` is the last about its restriction before `index`, apart from doubtful closings.
spec fn is_previous(signals: [Signal], previous: Int, index: Int) -> Bool {
  0 <= previous < index < signals.size and every other in previous..index {
    is_firm(signals[other], signals[index].restriction) == (other == previous)
  }
}

spec fn is_firm(signal: Signal, restriction: Restriction) -> Bool {
  signal.restriction == restriction and signal.action is not :may_close
}

spec fn reaches_back(made: Ruling?, start: Size, end: Size) -> Bool {
  if start < end { made is some(found) and found.span == Span { start, end } } else { made is none }
}

// A closing with nothing open suggests that the opening was forgotten. That could have been
// anywhere since the last mark about this restriction.
fn unopened_span(signals: [Signal], index: Size, body: Span) -> Span? {
  closing = signals[index]
  if open_count(signals, index, closing.restriction, counts_doubtful: false) > 0 { return none }
  previous = signals[..index].last_where(signal => {
    signal.restriction == closing.restriction and signal.action is not :may_close
  })

  if previous?.action is some(:doubts(_)) { return none }
  start = previous?.at else body.start
  if start < closing.at { Span { start, end: closing.at } } else { none }
}

fn restricted_span(signals: [Signal], index: Size, body: Span) -> Span? {
  signal = signals[index]
  match signal.action {
    :opens => Span { start: signal.at, end: closed_at(signals, index) else body.end }
    :doubts(from) => Span { start: from, end: closed_at(signals, index) else body.end }
    :closes | :may_close => unopened_span(signals, index, body)
  }
}

// Returns what signal `index` restricts. `body` runs from the notes' first word to their end.
pub fn ruling(signals: [Signal], index: Size, body: Span) -> Ruling? {
  require index < signals.size

  // Nothing that's marked during the interview releases a passage.
  claim if result is some(made) {
    made.applies
      and made.restriction == signals[index].restriction
      and made.mark_at == signals[index].at
  }

  // A restriction lasts until its own closing, or to the end if it has none.
  claim if signals[index].action is :opens | :doubts(_) {
    result is some(made)
      and made.span.start
        == (if signals[index].action is :doubts(from) { from } else { signals[index].at })
      and if is_in_force(signals, index, signals.size) {
        made.span.end == body.end
      } else {
        is_ended_at(signals, index, made.span.end)
      }
  }

  // A closing with nothing open restricts the words since the last closing, or all before it if
  // it's the first. One that ends an opening or a doubt restricts nothing.
  spec this = signals[index]
  claim if this.action is :closes | :may_close {
    if is_open(signals, this.restriction, index) {
      result is none
    } else if every earlier in 0..index { not is_firm(signals[earlier], this.restriction) } {
      reaches_back(result, body.start, this.at)
    } else {
      every previous in 0..index {
        if is_previous(signals, previous, index) {
          if signals[previous].action is :doubts(_) {
            result is none
          } else {
            reaches_back(result, signals[previous].at, this.at)
          }
        }
      }
    }
  }

  proof depth_says_if_open(signals, this.restriction, index)
  signal = signals[index]
  span = try restricted_span(signals, index, body)
  Ruling { span, restriction: signal.restriction, applies: true, mark_at: signal.at }
}

// Some signal's ruling puts the restriction on this byte.
pub spec fn restricts(signals: [Signal], body: Span, restriction: Restriction, at: Int) -> Bool {
  require signals.size <= 1 << 48

  any index in 0..signals.size {
    ruling(signals, index, body) is some(made)
      and made.restriction == restriction
      and made.span.start <= at < made.span.end
  }
}

// `found` has the signals' rulings, and no others.
pub spec fn are_rulings_of(found: [Ruling], signals: [Signal], body: Span) -> Bool {
  require signals.size <= 1 << 48

  (every made in found {
    any index in 0..signals.size { ruling(signals, index, body) == made }
  })
    and every index in 0..signals.size {
      if ruling(signals, index, body) is some(made) { found.has(made) }
    }
}

pub fn rulings(signals: [Signal], body: Span) -> List<Ruling> {
  claim are_rulings_of(result, signals, body)
  claim every restriction: Restriction {
    every at: Size {
      (terms.verdict(result, restriction, at) else false)
        == restricts(signals, body, restriction, at)
    }
  }

  var found = List<Ruling>()
  for index in 0..signals.size {
    invariant every done in 0..index {
      if ruling(signals, done, body) is some(made) { found.has(made) }
    }

    if ruling(signals, index, body) is some(made) { found.push(made) }
  }

  found
}

// After [off] [off] [on], or any other marks with more openings than closings, the words up to the
// next mark are restricted.
pub proof fn surplus_opening_protects(
  signals: [Signal],
  restriction: Restriction,
  from: Size,
  count: Size,
) {
  require from <= count <= signals.size
  require signals[from..count].count(signal => does(signal, :opens, restriction))
    > signals[from..count].count(signal => does(signal, :closes, restriction))

  claim is_open(signals, restriction, count)

  balance_counts(signals, restriction, from, count)
  depth_is_at_least_balance(signals, restriction, from, count)
  depth_says_if_open(signals, restriction, count)
}

pub fn warning(signals: [Signal], index: Size, body: Span) -> Warning? {
  Signal { at, restriction, action } = signals[index]
  span = try restricted_span(signals, index, body)
  match action {
    :closes | :may_close => Warning { at, problem: :never_opened }
    :doubts(_) => Warning { at, problem: :hedged_restriction }
    :opens if span.end < body.end => none
    :opens if restriction is :off_record => Warning { at, problem: :unclosed_off }
    :opens => Warning { at, problem: :unclosed_unnamed }
  }
}
