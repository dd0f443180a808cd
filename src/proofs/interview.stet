// Why counting the openings that are waiting tells whether one is in force, and why it stays so.
part of interview

// How many openings are waiting after the first `count` signals. A closing can't be saved for
// later.
spec fn depth(signals: [Signal], restriction: Restriction, count: Int) -> Int {
  decreases count
  claim result >= 0

  if count <= 0 or count > signals.size { return 0 }
  max(depth(signals, restriction, count - 1) + step(signals[count - 1], restriction), 0)
}

proof fn depth_is_at_least_balance(
  signals: [Signal],
  restriction: Restriction,
  from: Int,
  count: Int,
) {
  require 0 <= from <= count <= signals.size
  claim depth(signals, restriction, count)
    >= balance(signals, restriction, count) - balance(signals, restriction, from)
}

// The opening after the last point at which nothing was waiting.
spec fn outermost(signals: [Signal], restriction: Restriction, count: Int) -> Int {
  decreases count
  claim if depth(signals, restriction, count) > 0 {
    0 <= result < count
      and does(signals[result], :opens, restriction)
      and is_in_force(signals, result, count)
      and depth(signals, restriction, count)
        == balance(signals, restriction, count) - balance(signals, restriction, result)
  }

  if count <= 0 or depth(signals, restriction, count - 1) == 0 {
    count - 1
  } else {
    outermost(signals, restriction, count - 1)
  }
}

proof fn depth_says_if_open(signals: [Signal], restriction: Restriction, count: Int) {
  claim (depth(signals, restriction, count) > 0) == is_open(signals, restriction, count)

  prove if depth(signals, restriction, count) > 0 {
    is_in_force(signals, outermost(signals, restriction, count), count)
  }
}

proof fn balance_counts(signals: [Signal], restriction: Restriction, from: Int, count: Int) {
  require 0 <= from <= count <= signals.size
  claim balance(signals, restriction, count) - balance(signals, restriction, from)
    == signals[from..count].count(signal => does(signal, :opens, restriction))
      - signals[from..count].count(signal => does(signal, :closes, restriction))
}

pub spec fn begins_by(signal: Signal, restriction: Restriction, at: Size) -> Bool {
  signal.restriction == restriction and match signal.action {
    :opens => signal.at <= at
    :doubts(from) => from <= at
    :closes | :may_close => false
  }
}

// A signal that began by `from` is still in force after all the others.
pub spec fn is_pending(signals: [Signal], restriction: Restriction, from: Size) -> Bool {
  any index, signal in signals {
    begins_by(signal, restriction, from) and is_in_force(signals, index, signals.size)
  }
}

pub proof fn surely_open_is_pending(signals: [Signal], restriction: Restriction, from: Size) {
  require every signal in signals { signal.at <= from }
  claim if sure_depth(signals, restriction, signals.size) > 0 {
    is_pending(signals, restriction, from)
  }

  depth_says_if_open(signals, restriction, signals.size)
}

pub proof fn pending_until_closed(
  earlier: [Signal],
  added: [Signal],
  restriction: Restriction,
  from: Size,
) {
  require is_pending(earlier, restriction, from)
    or any signal in added { begins_by(signal, restriction, from) }
  require every signal in added { not does(signal, :closes, restriction) }
  claim is_pending(earlier + added, restriction, from)
}
