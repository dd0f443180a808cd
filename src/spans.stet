// A range of positions, which includes `start` and leaves out `end`.
pub data Span { start: Size, end: Size }

pub fn Span.has(self, at: Int) -> Bool { @start <= at < @end }

pub fn Span.of(self, text: Str) -> Str { text[@start..@end] }
