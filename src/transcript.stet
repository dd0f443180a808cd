// The words of an interview, and the questions and answers that they belong to.
import ./asides
import ./labels { Label, LabeledLine }
import ./layout { Layout }
import ./spans { Span }
import ./speakers { Cast, Speaker }
import ./words { Word }

// A turn begins with a label, such as "P:" or "R:" at the start of a line, and lasts until the
// next. `possible_speakers` has its label's speaker, and if that label is doubtful, those of the
// turn above too.
pub data Turn { span: Span, label: Label, possible_speakers: List<Speaker> }

pub fn Turn.is_answer(self) -> Bool { @label.speaker is not :reporter }

fn Turn.is_answer_by(self, at: Size) -> Bool { @is_answer() and @span.start <= at }

pub type Transcript {
  pub readonly cast: Cast,
  pub readonly words: List<Word>,  // without the labels, unless they may be speech
  pub readonly turns: List<Turn>,
}
  claim words.are_in_order(@words)
  claim spans.are_apart(@turns.map(turn => turn.span))

// `spoken` has the parts of `text` that aren't marks, in order.
pub fn Transcript.new(text: Str, layout: Layout, take cast: Cast, spoken: [Span]) -> Transcript {
  proved require spans.are_in_order(spoken)

  written = asides.leave_out(text, words.split_parts(text, spoken))
  var turns = List<Turn>(), all_unspoken = List<Span>()
  for line in take labels.find(text, layout, cast, spoken, written) {
    LabeledLine { start, label, unspoken } = take line
    all_unspoken.append(unspoken)

    var possible_speakers: List<Speaker> = [label.speaker]
    if edit turns.last() is some(previous) {
      if start <= previous.span.start { panic("labels are found in order") }
      previous.span.end = start
      if label.is_doubtful {
        possible_speakers.extend(previous.possible_speakers.filter(other => other != label.speaker))
      }
    }

    turns.push(Turn { span: Span { start, end: text.size }, label, possible_speakers })
  }

  said = written.filter(word => not spans.any_contains(all_unspoken, word.span))
  Transcript { cast, words: said, turns }
}

fn Transcript.turn_index(self, at: Size) -> Int {
  @turns.partition_point(turn => turn.span.start <= at) - 1
}

pub fn Transcript.turn_at(self, at: Size) -> read Turn? { @turns.get(@turn_index(at)) }

// Returns the first turn that begins at `at` or below it.
pub fn Transcript.turn_from(self, at: Size) -> read Turn? {
  @turns.get(@turns.partition_point(turn => turn.span.start < at))
}

// Returns the turns that have any byte of `span`.
pub fn Transcript.turns_in(self, span: Span) -> [Turn] {
  spans.overlapping(@turns, span, turn => turn.span)
}

// Returns where the turn at `at` begins, if no doubtful label is really a label.
pub fn Transcript.earliest_turn_start(self, at: Size) -> Size? {
  claim if result is some(start) { start <= at }

  @turns.last_where(turn => not turn.label.is_doubtful and turn.span.start <= at)?.span.start
}

// Returns where the last answer at or above `at` begins. One with a doubtful label may be no answer
// at all, so it counts only if it's the first.
pub fn Transcript.last_answer_start(self, at: Size) -> Size? {
  claim if result is some(start) { start <= at }

  @turns.last_where(turn => turn.is_answer_by(at) and not turn.label.is_doubtful)?.span.start
    else @turns.first_where(turn => turn.is_answer_by(at))?.span.start
}

// Returns the turns that are one with the turn at `at`, if no doubtful label is really a label.
pub fn Transcript.joined_turns(self, at: Size) -> [Turn] {
  index = @turn_index(at)
  if index < 0 { return @turns[..0] }
  start = @turns[..index + 1].find_last_where(turn => not turn.label.is_doubtful) else 0
  below = @turns[index + 1..]
  @turns[start..index + 1 + (below.find_where(turn => not turn.label.is_doubtful) else below.size)]
}

pub fn Transcript.is_above_first_label(self, at: Size) -> Bool {
  not @turns.is_empty() and @turn_at(at) is none
}

pub fn Transcript.may_be_in_question(self, at: Size) -> Bool {
  @turn_at(at)?.label.speaker is some(:reporter)
    or @joined_turns(at).first()?.label.speaker is some(:reporter)
}

// A question, an unknown speaker's answer or the text above the first label may be about anyone.
fn Transcript.may_point_to(self, word: Word, source: Size) -> Bool {
  turn = @turn_at(word.span.start) else return true
  turn.possible_speakers.any(speaker => speaker is not :source(_) or speaker == :source(source))
}

pub spec fn Transcript.may_be_from(self, range: Span, source: Size) -> Bool {
  not @cast.is_transcript() or any at in range.start..range.end {
    @words.get(at) is some(word) and @may_point_to(word, source)
  }
}

// Returns true if a range of the words would protect the source's names, were it not for
// attribution.
pub fn Transcript.protects(self, range: Span, source: Size) -> Bool {
  claim result == @may_be_from(range, source)

  not @cast.is_transcript()
    or any at in range.start..range.end { @may_point_to(@words[at], source) }
}

fn Transcript.is_surely_by(self, word: Word, source: Size) -> Bool {
  @turn_at(word.span.start) is some(turn)
    and turn.possible_speakers.all(speaker => speaker == :source(source))
}

// One known source said all of a range of the words. Outside a transcript, there's only one.
pub spec fn Transcript.is_all_by(self, range: Span, source: Size) -> Bool {
  if not @cast.is_transcript() { return source == 0 }
  every at in range.start..range.end {
    @words.get(at) is some(word) and @is_surely_by(word, source)
  }
}

pub fn Transcript.sole_source(self, range: Span) -> Size? {
  claim if result is some(source) { @is_all_by(range, source) }

  if not @cast.is_transcript() { return 0 }
  :source(source) = try @turn_at(@words[range.start].span.start)?.label.speaker else return none
  is_sole = every at in range.start..range.end { @is_surely_by(@words[at], source) }
  if is_sole { source } else { none }
}

// Returns the source whom an agreement means by `name`, if it fits just one, who has an answer.
pub fn Transcript.source_named(self, name: Str) -> Size? {
  if not @cast.is_transcript() { return none }
  [source] = @cast.sources_named(name, asides.spoken_words(name)) else return none
  if @turns.any(turn => turn.label.speaker == :source(source)) { source } else { none }
}

test "a label begins a turn only at the start of a line" {
  text = "Café\nP: Qual?\n  R: O plano A: sair.\n\nSó."
  transcript = Transcript(text, Layout(text), Cast([], []), [Span { start: 0, end: text.size }])
  expect transcript.words.map(word => word.key).join(" ") == "cafe qual o plano a sair so"
  expect transcript.turn_at(0) is none
  expect transcript.turn_at(6)?.label.speaker == :reporter
  expect transcript.turn_at(text.size - 1)?.span.of(text) == "R: O plano A: sair.\n\nSó."
}
