// Finds the labels that begin turns, such as "P:" and "R:", or "Marta (00:12:30):" in a transcript.
import unicode
import ./asides
import ./layout { Layout, shows }
import ./names
import ./spans { Span }
import ./speakers { Cast, Speaker }
import ./words { Word }

// `start` is the byte at which its turn begins. If `is_doubtful`, it may be just some words of the
// turn before. `unspoken` is the range of the text's words that are only a label.
pub data Label { start: Size, speaker: Speaker, is_doubtful: Bool, unspoken: Span }

// The most words in the label of a speaker whom no mark names, such as "Falante 2:".
const longest_unknown_label = 3

// `written` has the words outside marks and asides, and `colons` has the colons there.
data Page {
  text: Str,
  layout: read Layout,
  cast: read Cast,
  written: [Word],
  asides: List<Span> = [],
  colons: List<Size> = [],
}

fn speaker_by_role(key: Str, cast: Cast) -> Speaker? {
  match key {
    "p" | "pergunta" | "q" | "question" => :reporter
    "reporter" if cast.is_transcript() => :reporter
    "r" | "resposta" | "a" | "answer" => cast.any_source()
    else => none
  }
}

fn Page.continues_paragraph(self, index: Size) -> Bool {
  @written.get(index - 1) is some(previous)
    and @layout.paragraph(previous.span.start) == @layout.paragraph(@written[index].span.start)
}

// A line may wrap in the middle of a sentence such as "ele fez uma pergunta: quanto?".
fn Page.may_continue_sentence(self, index: Size) -> Bool {
  @continues_paragraph(index)
    and not words.gap_before(@text, @written, index).char_list().any(c => c is '.' | '?' | '!')
}

// A doubtful label's words still count.
fn Label.new(start: Size, speaker: Speaker, is_doubtful: Bool, range: Span) -> Label {
  unspoken = if is_doubtful { Span { ..range, end: range.start } } else { range }
  Label { start, speaker, is_doubtful, unspoken }
}

// Outside a transcript, a label is one word with a colon right after it.
fn Page.plain_label(self, index: Size, is_first: Bool) -> Label? {
  word = @written[index]
  if @text.get(word.span.end) != ':' { return none }
  speaker = try speaker_by_role(word.key, @cast)
  is_doubtful = not is_first
    and word.key.size > 1
    and word.span.of(@text) == word.key
    and @may_continue_sentence(index)
  Label(word.span.start, speaker, is_doubtful, Span { start: index, end: index + 1 })
}

// A transcript's turn takes in what its line shows before the label, such as a time, but no mark.
fn Page.turn_start(self, first: Word) -> Size {
  var start = @layout.line_starts[@layout.line(first.span.start) - 1]
  for at in start..first.span.start {
    if @text[at] == ']' and not spans.any_contains(@asides, Span { start: at, end: at + 1 }) {
      start = at + 1
    }
  }

  start + unicode.split_prefix_where(@text[start..first.span.start], c => not shows(c)).0.size
}

// Returns whose label `heading` is, or none if it isn't a role or a speaker's name.
fn Page.speaker_of(self, heading: [Word], colon: Size) -> Speaker? {
  if @text[heading[0].span.start..colon].has('?') { return none }
  var fits = @cast.speakers_named(@text, heading)
  if heading is [only] and speaker_by_role(only.key, @cast) is some(role) { fits.push_unique(role) }
  if fits.size > 1 { :unknown } else { fits.first() }
}

fn Page.transcript_label(self, index: Size, is_first: Bool) -> Label? {
  first = @written[index]
  colon = try @colons.get(@colons.partition_point(at => at < first.span.start))
  if @layout.line(colon) != @layout.line(first.span.start) { return none }
  range = Span { start: index, end: @written.partition_point(word => word.span.start < colon) }
  start = @turn_start(first)

  if @speaker_of(@written[range.start..range.end], colon) is some(speaker) {
    shown = first.span.of(@text)
    is_doubtful = not is_first
      and (first.key.size > 1 or range.size() > 1)
      and shown == unicode.lower(shown)
      and @may_continue_sentence(index)
    return Label(start, speaker, is_doubtful, range)
  }

  if range.size() > longest_unknown_label or not names.is_capitalized(@text, first) { return none }
  Label {
    start,
    speaker: :unknown,
    is_doubtful: not is_first or @continues_paragraph(index),
    unspoken: Span { start: index, end: index },
  }
}

fn Page.find_colons(edit self, spoken: [Span]) {
  @asides = asides.find(@text)
  for part in spoken {
    for at in part.start..part.end {
      if @text[at] == ':' and not spans.any_contains(@asides, Span { start: at, end: at + 1 }) {
        @colons.push(at)
      }
    }
  }
}

// Returns the labels in order. `spoken` has the parts of `text` that aren't marks, and `written`
// has their words, apart from asides.
pub fn find(text: Str, layout: Layout, cast: Cast, spoken: [Span], written: [Word]) -> List<Label> {
  var page = Page { text, layout, cast, written }
  if cast.is_transcript() { page.find_colons(spoken) }

  var found = List<Label>(), previous_line = 0
  for index, word in written {
    line = layout.line(word.span.start)
    if replace(edit previous_line, line) == line { continue }
    label = if cast.is_transcript() {
      page.transcript_label(index, is_first: found.is_empty())
    } else {
      page.plain_label(index, is_first: found.is_empty())
    }

    found.push(label else continue)
  }

  found
}
