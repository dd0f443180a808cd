// Compares releases by a range with a plain model, on every short text of two different words.
import ./helpers { outline }
import ./spans { Span }

fn any_words(size: Int) -> List<Text> { List.filled_by(size, _ => "{each("b", "c")}") }

fn places(said: [Text], quote: [Text]) -> List<Span> {
  List
    .filled_by(said.size, start => Span { start, end: start + quote.size })
    .filter(span => span.end <= said.size and said[span.start..span.end] == quote)
}

test "a range is released just if its ends can be paired in one way, and don't overlap" {
  said = any_words(5)
  first = any_words(each(1..=3))
  last = any_words(each(1..=3))

  var readings = List<(Span, Span)>()
  for start in places(said, first) {
    for end in places(said, last) {
      if start != end and start.start < end.end { readings.push((start, end)) }
    }
  }

  released = match readings {
    [(start, end)] if not start.overlaps(end) => Span { start: start.start, end: end.end }
    else => Span { start: 0, end: 0 }
  }

  agreement = "[depois 6/1/2027 on: \"{first.join(" ")}\" até \"{last.join(" ")}\"]"
  expected = List.filled_by(said.size, at => "{if released.has(at) { "" } else { "-" }}{said[at]}")
  expect outline("[off] {said.join(" ")} [on] {agreement}") == expected.join(" ")
}
