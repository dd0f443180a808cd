// The draft of a story.
import unicode
import ./asides
import ./layout { Layout, shows }
import ./readings { Reading }
import ./spans { Span }
import ./words { Word }

pub type Draft {
  pub readonly text: Text,
  pub readonly layout: Layout,
  pub readonly words: List<Word>,
  pub readonly readings: List<Reading>,  // Their wholes are the quotations.
}
  claim words.are_in_order(@words)

pub fn Draft.new(text: Str) -> Draft {
  claim result.text == text
  claim readings.are_both_ways(result.readings, result.words, find_insertions(text, result.layout))

  layout = Layout(text)
  written = asides.spoken_words(text)
  insertions = find_insertions(text, layout)
  var ways = readings.skipping_each(written, [[], insertions])
  for edit reading in ways {
    shown = if reading.is_abridged { blanked(text, insertions) } else { text }
    reading.wholes = find_quotations(shown, reading.words) + find_speech(shown, reading.words)
  }

  Draft { text, layout, words: written, readings: ways }
}

// Returns what's inside the parentheses and the square brackets that close within a paragraph, in
// order.
fn find_insertions(text: Str, layout: Layout) -> List<Span> {
  var found = List<Span>(), parentheses = List<Size>(), brackets = List<Size>()
  for at, byte in text.bytes {
    edit unclosed = if byte is '(' | ')' { parentheses } else { brackets }
    if byte is '(' | '[' {
      unclosed.push(at)
    } else if byte is ')' | ']'
        and unclosed.pop() is some(start)
        and layout.paragraph(start) == layout.paragraph(at) {
      found.push(Span { start: start + 1, end: at })
    }
  }

  spans.merged(found)
}

// Puts spaces in place of the insertions, so that their punctuation can't end a quotation.
fn blanked(text: Str, insertions: [Span]) -> Text {
  var shown = ""
  for insertion in insertions {
    shown.add(text[shown.size..insertion.start] + " ".repeat(insertion.size()))
  }

  shown + text[shown.size..]
}

// Returns the bytes that a range of words takes up.
pub fn Draft.extent(self, range: Span) -> Span { words.extent(@words[range.start..range.end]) }

pub fn Draft.paragraph(self, word: Int) -> Int { @layout.paragraph(@words[word].span.start) }

const whitespace = ascii_set(" \t\r\n")

const straight_quotes = ascii_set("\"'")

// A straight quotation mark opens only if it leans on the word after it, or on something that
// comes first, as in "[...] nota fria".
fn opens_quotation(gap: Str) -> Bool {
  pieces = gap.split_in(whitespace).list()
  gap.char_list().any(c => c is '“' | '«' | '‘')
    or pieces[pieces.size - 1].find_in(straight_quotes) is not none
    or pieces.any(piece => leans_on_lead_in(piece))
}

fn leans_on_lead_in(piece: Str) -> Bool {
  piece.split_in(straight_quotes).list()[1..].any(rest => {
    ["..", "…", "[", "(", "—", "–", "-"].any(lead_in => rest.starts_with(lead_in))
  })
}

fn closes_quotation(gap: Str) -> Bool {
  gap.char_list().any(c => c is '”' | '»' | '’' | '"' | '\'')
}

// Returns the ranges of words that are in quotation marks, with no other quotation inside them.
fn find_quotations(text: Str, written: [Word]) -> List<Span> {
  var found = List<Span>(), opened: Size? = none
  for index in 0..=written.size {
    gap = words.gap_before(text, written, index)
    is_apostrophe = 0 < index < written.size and gap is "'" | "’"
    if is_apostrophe { continue }
    if closes_quotation(gap) and opened.take() is some(start) {
      found.push(Span { start, end: index })
    }

    if opens_quotation(gap) { opened = index }
  }

  found
}

fn is_dash(c: Char) -> Bool { c is '—' | '–' }

// Returns the ranges of words from a dash that begins a line to the next dash, or the line's end.
fn find_speech(text: Str, written: [Word]) -> List<Span> {
  var found = List<Span>()
  starts = Layout(text).line_starts
  for index, line_start in starts {
    line = text[line_start..(starts.get(index + 1) else text.size)]
    (indent, shown) = unicode.split_prefix_where(line, c => not shows(c))
    (dash, dash_size) = shown.bytes.decode_char(0) else continue
    if not is_dash(dash) { continue }
    (speech, _) = unicode.split_prefix_where(shown[dash_size..], c => not is_dash(c))
    start = line_start + indent.size + dash_size
    found.push(words.range_in(written, Span { start, end: start + speech.size }) else continue)
  }

  found
}

test "quotations are found in any style of quotation mark" {
  draft = Draft(
    each(
      `"Falta d'água", disse, "grave".`,
      "“Falta d’água”, disse, “grave”.",
      "« Falta d'água », disse, 'grave'",
    )
  )
  expect draft.readings[0].wholes == [Span { start: 0, end: 3 }, Span { start: 4, end: 5 }]
}

test "they're the same in every style, whatever punctuation is in and around them" {
  (opening, closing) = each(("“", "”"), ("«", "»"), ("‘", "’"), ("\"", "\""), ("'", "'"))
  lead = each("", "...", "... ", "… ", "[...] ", "(...) ", "— ", "[risos] ")
  tail = each("", ".", " [...]", "?", " [sic]")
  quotation = "{opening}{lead}b c{tail}{closing}"
  (before, after) = each(("", ""), ("(", ")"), ("**", "**, "), ("\n\n", "."))
  expect Draft("{before}{quotation}{after} d: {before}{quotation}{after} e").readings[0].wholes
    == [Span { start: 0, end: 2 }, Span { start: 3, end: 5 }]
}

test "speech runs from the dash that begins a line to the next dash, or to the line's end" {
  line_end = each("\n", "\r\n", "\r", "\u{2028}")
  above = each("\u{feff}", "", "…{line_end}")
  opening = each("", " \t", "\u{a0}") + each("—", "– ")
  closing = each(" — d — e", "–d", ".{line_end}d — e", "")
  expect Draft("{above}{opening}b-c, [risos] c{closing}").readings[0].wholes
    == [Span { start: 0, end: 3 }]
}

test "no other dash begins speech" {
  expect Draft(each("b — c — d", "- b c", "* — b", "—\nb", "— — b")).readings[0].wholes.is_empty()
}
