// A range of positions, which includes `start` and leaves out `end`.
pub data Span { start: Size, end: Size }

pub fn Span.has(self, at: Int) -> Bool { @start <= at < @end }

pub fn Span.size(self) -> Size { @end - @start }

pub fn Span.contains(self, other: Span) -> Bool { @start <= other.start and other.end <= @end }

pub fn Span.overlaps(self, other: Span) -> Bool { @start < other.end and other.start < @end }

pub fn Span.of(self, text: Str) -> Str { text[@start..@end] }

// Leaves out the whitespace at each end. Returns none if there's nothing else.
pub fn Span.trimmed(self, text: Str) -> Span? {
  part = @of(text)
  if part.is_blank() { return none }
  Span { start: @end - part.trim_start().size, end: @start + part.trim_end().size }
}

pub spec fn cover(parts: [Span], at: Int) -> Bool {
  any part in parts { part.start <= at < part.end }
}

// None is empty, and none overlaps another.
pub spec fn are_in_order(parts: [Span]) -> Bool {
  every late, part in parts {
    part.start < part.end and every early in 0..late { parts[early].end <= part.start }
  }
}

// Each ends by the start of every later one.
pub spec fn are_apart(parts: [Span]) -> Bool {
  every late, part in parts {
    every early in 0..late { parts[early].end <= part.start }
  }
}

// Returns the parts of 0..size that lie outside `holes`, which are in order and don't overlap.
pub fn around(holes: [Span], size: Size) -> List<Span> {
  spec fit = are_in_order(holes) and every hole in holes { hole.end <= size }
  claim if fit { are_in_order(result) }
  claim if fit {
    every at: Size { cover(result, at) == (at < size and not cover(holes, at)) }
  }

  var parts = List<Span>(), start = 0
  for index, hole in holes {
    invariant start == if index == 0 { 0 } else { holes[index - 1].end }

    invariant if fit {
      every at: Size { cover(parts, at) == (at < start and not cover(holes, at)) }
    }

    if start < hole.start { parts.push(Span { start, end: hole.start }) }
    start = hole.end
  }

  if start < size { parts.push(Span { start, end: size }) }
  parts
}

// `parts` are in order.
pub fn any_contains(parts: [Span], inner: Span) -> Bool {
  parts.get(parts.partition_point(part => part.end <= inner.start)) is some(next)
    and next.contains(inner)
}

// Returns those of `items` that have any of `whole`. Their spans are in order.
pub inline fn overlapping<T>(items: [T], whole: Span, span_of: fn(T) -> Span) -> [T] {
  below = items[items.partition_point(item => span_of(item).end <= whole.start)..]
  below[..below.partition_point(item => span_of(item).start < whole.end)]
}

// Returns what each of `parts` has of `whole`.
pub fn within(parts: [Span], whole: Span) -> List<Span> {
  claim every at: Size {
    cover(result, at) == (cover(parts, at) and whole.start <= at < whole.end)
  }

  claim every part in result { whole.start <= part.start < part.end <= whole.end }
  claim if are_apart(parts) { are_in_order(result) }

  parts
    .map(part => Span { start: max(part.start, whole.start), end: min(part.end, whole.end) })
    .filter(part => part.start < part.end)
}

// Returns the parts of `whole` that lie outside `holes`.
pub fn without(whole: Span, holes: [Span]) -> List<Span> {
  proved require are_apart(holes)
  claim every at: Size {
    cover(result, at) == (whole.start <= at < whole.end and not cover(holes, at))
  }

  within(around(within(holes, whole), whole.end), whole)
}

// Sorts spans, and joins those that touch or overlap.
pub fn merged(parts: [Span]) -> List<Span> {
  claim every at: Size { cover(result, at) == cover(parts, at) }

  var joined = List<Span>()
  in_order = parts.sorted_by(part => part.start)
  for index, span in in_order {
    invariant every at: Size { cover(joined, at) == cover(in_order[..index], at) }
    invariant if joined.last() is some(last) {
      every later in in_order[index..] { last.start <= later.start }
    }

    if edit joined.last() is some(last) and span.start <= last.end {
      last.end = max(last.end, span.end)
    } else {
      joined.push(span)
    }
  }

  joined
}
