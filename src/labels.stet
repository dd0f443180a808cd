// Finds the labels that begin turns, such as "P:" and "R:", or "0:15 Marta (rindo):" in a
// transcript. `Cast.owner_of` says whose name a label has.
import unicode
import ./asides
import ./comments
import ./layout { Layout, shows }
import ./spans { Span }
import ./speakers { Cast, Speaker }
import ./words { Word }

pub data Label {
  name: List<Span>,  // the parts of its name or role, around any comments, asides and marks
  colon: Size,       // its last byte
  speaker: Speaker,
  is_doubtful: Bool,  // It may be just a wrapped line of the turn above.
  is_disputed: Bool,  // A "?" or a comment questions its name, so its speaker is unknown.
}

pub fn Label.name_at(self) -> Size { @name[0].start }

// The label's turn begins at byte `start`. `unspoken` has the bytes of the words that can't be
// speech, in order.
pub data LabeledLine { start: Size, label: Label, unspoken: List<Span> }

// `written` has the words outside marks and asides, and `colons` has the colons there. `comments`
// has those that open and close on one line. Each list is in order.
data Page {
  text: Str,
  layout: read Layout,
  cast: read Cast,
  written: [Word],
  asides: List<Span> = [],
  colons: List<Size> = [],
  comments: List<Span> = [],
}

// One line's share of a transcript's page. `index` is that of its first word among the page's, and
// `is_first` says that no earlier line has a label.
data Line { index: Size, is_first: Bool, words: [Word], colons: [Size], comments: [Span] }

fn is_within(parts: [Span], at: Size) -> Bool {
  spans.any_contains(parts, Span { start: at, end: at + 1 })
}

fn Line.colon_after(self, word: Word, skipped: [Span]) -> Size? {
  @colons.first_where(at => at > word.span.start and not is_within(skipped, at))
}

fn Page.continues_paragraph(self, index: Size) -> Bool {
  @written.get(index - 1) is some(previous)
    and @layout.paragraph(previous.span.start) == @layout.paragraph(@written[index].span.start)
}

// A line may wrap in the middle of a sentence such as "ele fez uma pergunta: quanto?".
// The label begins with `first`, which is word `index` unless a time comes before it.
fn Page.may_continue_sentence(self, index: Size, first: Word) -> Bool {
  if not @continues_paragraph(index) { return false }
  gap = @text[@written[index - 1].span.end..first.span.start]
  not gap.char_list().any(c => c is '.' | '?' | '!')
}

const brackets = ascii_set("()[]")

// Joins the words, with the punctuation between them, unless a bracket comes between them.
fn Page.unbroken_parts(self, name: [Word]) -> List<Span> {
  var parts = List<Span>()
  for word in name {
    if edit parts.last() is some(last)
        and @text[last.end..word.span.start].find_in(brackets) is none {
      last.end = word.span.end
    } else {
      parts.push(word.span)
    }
  }

  parts
}

// Outside a transcript, a label is one word with a colon right after it.
fn Page.plain_label(self, index: Size, is_first: Bool) -> LabeledLine? {
  word = @written[index]
  if @text.get(word.span.end) != ':' { return none }
  speaker = try @cast.speaker_by_role(word.key)
  is_doubtful = not is_first
    and word.key.size > 1
    and word.span.of(@text) == word.key
    and @may_continue_sentence(index, word)
  LabeledLine {
    start: word.span.start,
    label: Label {
      name: [word.span],
      colon: word.span.end,
      speaker,
      is_doubtful,
      is_disputed: false,
    },
    unspoken: if is_doubtful { [] } else { [word.span] },
  }
}

// A transcript's turn takes in what its line shows before the label, such as a time, but no mark.
fn Page.turn_start(self, first: Word) -> Size {
  var start = @layout.line_starts[@layout.line(first.span.start) - 1]
  for at in start..first.span.start {
    if @text[at] == ']' and not is_within(@asides, at) { start = at + 1 }
  }

  start + unicode.split_prefix_where(@text[start..first.span.start], c => not shows(c)).0.size
}

// What a line has before its label's colon. `name` is those of its `words` that are outside
// `comments`.
data Prefix { words: [Word], name: List<Word>, comments: [Span], colon: Size }

// `skipped` has some of the line's comments. A colon in one of them ends no prefix.
fn prefix_of(line: Line, skipped: [Span]) -> Prefix? {
  first = try line.words.first_where(word => not is_within(skipped, word.span.start))
  colon = try line.colon_after(first, skipped)
  before = line.words[..line.words.partition_point(word => word.span.start < colon)]
  Prefix {
    words: before,
    name: before.filter(word => not is_within(skipped, word.span.start)),
    comments: skipped[..skipped.partition_point(comment => comment.start < colon)],
    colon,
  }
}

// Returns true if a "?" follows the start of the name, outside the comments.
fn Page.is_queried(self, prefix: Prefix) -> Bool {
  any at in prefix.name[0].span.start..prefix.colon {
    @text[at] == '?' and not is_within(prefix.comments, at)
  }
}

// What the rest of a label does to its name.
type Commentary =
  | completes  // There's nothing else, or only more of the name: "Marta (diretora de compras):"
  | remarks    // "Marta (rindo):"
  | disputes   // "Marta?:", "Marta (?):" or "João (ou será a Marta):"

fn Page.commentary(self, prefix: Prefix, speaker: Speaker) -> Commentary {
  if prefix.comments.any(comment => comment.of(@text).has('?')) { return :disputes }
  commented = prefix.words.filter(word => is_within(prefix.comments, word.span.start))
  if commented.is_empty() or @cast.owner_of(@text, prefix.words) == :named(speaker) {
    return :completes
  }

  if @cast.names_another(@text, commented, speaker, prefix.name) { :disputes } else { :remarks }
}

// A label that isn't trusted may continue any words above it. One that is may only do so in lower
// case, in the middle of a sentence.
fn Page.may_be_wrapped(self, line: Line, name: [Word], is_trusted: Bool) -> Bool {
  if not is_trusted { return not line.is_first or @continues_paragraph(line.index) }
  shown = name[0].span.of(@text)
  not line.is_first
    and (name[0].key.size > 1 or name.size > 1)
    and shown == unicode.lower(shown)
    and @may_continue_sentence(line.index, line.words[0])
}

fn Page.label_skipping(self, line: Line, skipped: [Span]) -> LabeledLine? {
  prefix = try prefix_of(line, skipped)
  is_queried = @is_queried(prefix)
  owner = try @cast.owner_of(@text, prefix.name, is_queried)
  commentary = if is_queried { Commentary.disputes } else { @commentary(prefix, owner.speaker()) }

  is_trusted = owner is :named(_) and commentary is not :disputes
  label = Label {
    name: @unbroken_parts(prefix.name),
    colon: prefix.colon,
    speaker: if is_trusted { owner.speaker() } else { :unknown },
    is_doubtful: @may_be_wrapped(line, prefix.name, is_trusted),
    is_disputed: commentary is :disputes,
  }

  may_be_speech = not is_trusted or label.is_doubtful
  naming = if commentary is :completes { prefix.words } else { prefix.name[..] }
  LabeledLine {
    start: @turn_start(line.words[0]),
    label,
    unspoken: if may_be_speech { [] } else { naming.map(word => word.span) },
  }
}

// Returns the line's comments, apart from one that's itself the label, as in "(Marta):".
fn Page.skippable(self, line: Line) -> List<Span> {
  first = line.words.first() else return []
  colon = line.colon_after(first, line.comments) else return []
  has_name = line.words.any(
    word => word.span.start < colon and not is_within(line.comments, word.span.start)
  )
  if has_name { return line.comments }

  label = line.comments.first_where(comment => {
    range = words.range_in(line.words, comment) else return false
    name = line.words[range.start..range.end]
    comment.end <= colon and @cast.owner_of(@text, name) is not none
  })

  line.comments.filter(comment => comment != label)
}

// A line such as "João (obs: rindo) negou" has a label only if its comment isn't skipped.
fn Page.label_on(self, line: Line) -> LabeledLine? {
  skipped = @skippable(line)
  @label_skipping(line, skipped)
    else if skipped.is_empty() { none } else { @label_skipping(line, []) }
}

// A time that begins a line counts as an aside, if a label follows it.
fn Page.label_after_time(self, line: Line) -> LabeledLine? {
  first = try line.words.first_where(word => not is_within(line.comments, word.span.start))
  time = try asides.bare_time_at(@text, first)
  colons = line.colons.filter(at => not time.has(at))

  // The label may touch the time, as in "0:15Ana:".
  others = line.words.filter_map(word => {
    if not time.overlaps(word.span) { return word }
    words.split_within(@text, Span { start: min(time.end, word.span.end), end: word.span.end })
      .first()
  })

  labeled = try @label_on(Line { ..line, words: others, colons })
  if labeled.label.name_at() < time.end { return none }
  LabeledLine { ..labeled, unspoken: spans.merged([time] + labeled.unspoken) }
}

fn Page.line_from(self, index: Size, is_first: Bool) -> Line {
  number = @layout.line(@written[index].span.start)
  line = Span {
    start: @layout.line_starts[number - 1],
    end: @layout.line_starts.get(number) else @text.size,
  }

  rest = @written[index..]
  Line {
    index,
    is_first,
    words: rest[..(rest.find_where(word => word.span.start >= line.end) else rest.size)],
    colons: spans.overlapping(@colons, line, at => Span { start: at, end: at + 1 }),
    comments: spans.overlapping(@comments, line, comment => comment),
  }
}

fn Page.transcript_label(self, index: Size, is_first: Bool) -> LabeledLine? {
  line = @line_from(index, is_first)
  @label_after_time(line) else @label_on(line)
}

fn Page.find_punctuation(edit self, spoken: [Span]) {
  @asides = asides.find(@text)
  for part in spoken {
    for at in part.start..part.end {
      if @text[at] == ':' and not is_within(@asides, at) { @colons.push(at) }
    }
  }

  found = comments.find_in(@text, @layout, spoken).comments
  @comments =
    spans.merged(found.filter(each => @layout.line(each.start) == @layout.line(each.end - 1)))
}

// Returns the lines that have labels, in order. `spoken` has the parts of `text` that aren't marks,
// and `written` has their words, apart from asides.
pub fn find(
  text: Str,
  layout: Layout,
  cast: Cast,
  spoken: [Span],
  written: [Word],
) -> List<LabeledLine> {
  var page = Page { text, layout, cast, written }
  if cast.is_transcript() { page.find_punctuation(spoken) }

  var found = List<LabeledLine>(), previous_line = 0
  for index, word in written {
    line = layout.line(word.span.start)
    if replace(edit previous_line, line) == line { continue }
    labeled = if cast.is_transcript() {
      page.transcript_label(index, is_first: found.is_empty())
    } else {
      page.plain_label(index, is_first: found.is_empty())
    }

    found.push(labeled else continue)
  }

  found
}
