// Where a text's lines and paragraphs begin. Blank lines separate paragraphs.
import unicode
import ./spans { Span }

pub type Layout {
  line_starts: List<Size>,
  pub readonly paragraph_starts: List<Size>,  // Each is past any indentation.
}
  claim every later in 0..@paragraph_starts.size {
    every earlier in 0..later { @paragraph_starts[earlier] < @paragraph_starts[later] }
  }

pub fn Layout.new(text: Str) -> Layout {
  var line_starts = List<Size>(), paragraph_starts = List<Size>(), at = 0, follows_blank = true
  for line in text.split('\n') {
    invariant every start in paragraph_starts { start < at }

    line_starts.push(at)
    is_blank = unicode.trim(line).is_empty()
    if follows_blank and not is_blank {
      paragraph_starts.push(at + line.size - line.trim_start().size)
    }

    follows_blank = is_blank
    at += line.size + 1
  }

  Layout { line_starts, paragraph_starts }
}

// Lines and paragraphs are numbered from 1.
pub fn Layout.line(self, at: Size) -> Int { @line_starts.partition_point(start => start <= at) }

pub fn Layout.paragraph(self, at: Size) -> Int {
  @paragraph_starts.partition_point(start => start <= at)
}

// No paragraph begins between the two bytes.
pub spec fn Layout.is_one_paragraph(self, a: Int, b: Int) -> Bool {
  every start in @paragraph_starts { (start <= a) == (start <= b) }
}

// Returns the part of `whole` that's in the same paragraph as `at`, which is in a word.
pub fn Layout.paragraph_within(self, whole: Span, at: Size) -> Span {
  claim every byte: Size {
    result.has(byte) == (whole.has(byte) and @is_one_paragraph(byte, at))
  }

  number = @paragraph(at)
  Span {
    start: max(whole.start, @paragraph_starts[number - 1]),
    end: min(whole.end, @paragraph_starts.get(number) else whole.end),
  }
}

// Names the lines of a span that isn't empty, as in "4" or "4-6".
pub fn Layout.lines(self, span: Span) -> Text {
  first = @line(span.start)
  last = @line(span.end - 1)
  if first == last { "{first}" } else { "{first}-{last}" }
}

test "a line of spaces separates paragraphs, and a single line break doesn't" {
  layout = Layout("a\r\nb\r\n \r\n  c")
  expect layout.paragraph_starts == [0, 11]
  expect [0, 3, 11].map(at => (layout.line(at), layout.paragraph(at))) == [(1, 1), (2, 1), (4, 2)]
  expect layout.lines(Span { start: 0, end: 3 }) == "1"
  expect layout.lines(Span { start: 0, end: 4 }) == "1-2"
}
