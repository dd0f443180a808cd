// A range of positions, which includes `start` and leaves out `end`.
pub data Span { start: Size, end: Size }

pub fn Span.has(self, at: Int) -> Bool { @start <= at < @end }

pub fn Span.of(self, text: Str) -> Str { text[@start..@end] }

// Returns the parts of 0..size that lie outside `holes`, which are in order and don't overlap.
pub fn around(holes: [Span], size: Size) -> List<Span> {
  var parts = List<Span>(), start = 0
  for hole in holes {
    if start < hole.start { parts.push(Span { start, end: hole.start }) }
    start = hole.end
  }

  if start < size { parts.push(Span { start, end: size }) }
  parts
}
