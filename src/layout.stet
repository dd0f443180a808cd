// Where a text's lines and paragraphs begin. Blank lines separate paragraphs.
import unicode
import ./spans { Span }

pub type Layout {
  pub readonly line_starts: List<Size>,
  pub readonly paragraph_starts: List<Size>,  // Each is at a character that shows.
}
  claim every later in 0..@paragraph_starts.size {
    every earlier in 0..later { @paragraph_starts[earlier] < @paragraph_starts[later] }
  }

// `rest` is the text after `c`. A file that was converted twice has CR CR LF for one line end.
pub fn ends_line(c: Char, rest: Str) -> Bool {
  match c {
    '\r' => not rest.starts_with("\n") and not rest.starts_with("\r\n")
    '\n' | '\u{b}' | '\u{85}' | '\u{2028}' | '\u{2029}' => true
    else => false
  }
}

pub fn shows(c: Char) -> Bool { not c.is_space() and unicode.category(c) is not :format }

pub fn Layout.new(text: Str) -> Layout {
  var line_starts: List<Size> = [0], paragraph_starts = List<Size>(), at: Size = 0
  var is_blank_so_far = true, is_in_paragraph = false
  for c in text.chars {
    invariant every start in paragraph_starts { start < at }

    next = at + c.utf8_size()
    if ends_line(c, text[next..]) {
      line_starts.push(next)
      if is_blank_so_far { is_in_paragraph = false }
      is_blank_so_far = true
    } else if is_blank_so_far and shows(c) {
      if not is_in_paragraph { paragraph_starts.push(at) }
      is_in_paragraph = true
      is_blank_so_far = false
    }

    at = next
  }

  Layout { line_starts, paragraph_starts }
}

// Lines and paragraphs are numbered from 1.
pub fn Layout.line(self, at: Size) -> Int { @line_starts.partition_point(start => start <= at) }

pub fn Layout.paragraph(self, at: Size) -> Int {
  @paragraph_starts.partition_point(start => start <= at)
}

// No paragraph begins between the two bytes.
pub spec fn Layout.is_one_paragraph(self, a: Int, b: Int) -> Bool {
  every start in @paragraph_starts { (start <= a) == (start <= b) }
}

// Returns the part of `whole` that's in the same paragraph as `at`, a character that shows.
pub fn Layout.paragraph_within(self, whole: Span, at: Size) -> Span {
  claim every byte: Size {
    result.has(byte) == (whole.has(byte) and @is_one_paragraph(byte, at))
  }

  number = @paragraph(at)
  Span {
    start: max(whole.start, @paragraph_starts[number - 1]),
    end: min(whole.end, @paragraph_starts.get(number) else whole.end),
  }
}

// Names the lines of a span that isn't empty, as in "4" or "4-6".
pub fn Layout.lines(self, span: Span) -> Text {
  first = @line(span.start)
  last = @line(span.end - 1)
  if first == last { "{first}" } else { "{first}-{last}" }
}

test "a line of spaces separates paragraphs, and a single line break doesn't" {
  layout = Layout("a\r\nb\r\n \r\n  c")
  expect layout.paragraph_starts == [0, 11]
  expect [0, 3, 11].map(at => (layout.line(at), layout.paragraph(at))) == [(1, 1), (2, 1), (4, 2)]
  expect layout.lines(Span { start: 0, end: 3 }) == "1"
  expect layout.lines(Span { start: 0, end: 4 }) == "1-2"
}
