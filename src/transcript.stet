// The words of an interview, and the questions and answers that they belong to.
import ./asides
import ./layout { Layout }
import ./spans { Span }
import ./words { Word }

pub type Role = question | answer

// A turn begins with a label, such as "P:" or "R:" at the start of a line, and lasts until the
// next. If `is_doubtful`, its label may be just a word in the turn before it.
pub data Turn { span: Span, role: Role, is_doubtful: Bool }

fn Turn.is_answer_by(self, at: Size) -> Bool { @role is :answer and @span.start <= at }

pub type Transcript {
  pub readonly words: List<Word>,  // without the labels, unless they're doubtful
  turns: List<Turn>,
}
  claim every word in @words { word.span.start < word.span.end }

table role_labeled(key: Str) -> Role? {
  "p" or "pergunta" or "q" or "question" => :question
  "r" or "resposta" or "a" or "answer"   => :answer
  else                                   => none
}

// A line may wrap in the middle of a sentence such as "ele fez uma pergunta: quanto?".
fn may_continue_sentence(text: Str, layout: Layout, previous: Word, label: Word) -> Bool {
  label.key.size > 1
    and label.span.of(text) == label.key
    and layout.paragraph(previous.span.start) == layout.paragraph(label.span.start)
    and not text[previous.span.end..label.span.start].char_list().any(c => c is '.' | '?' | '!')
}

// `spoken` has the parts of `text` that aren't marks, in order.
pub fn Transcript.new(text: Str, layout: Layout, spoken: [Span]) -> Transcript {
  var said = List<Word>(), turns = List<Turn>(), previous_line = 0
  written = asides.leave_out(text, spoken.flat_map(span => words.split_within(text, span)))
  for index, word in written {
    line = layout.line(word.span.start)
    if line != previous_line
        and text.get(word.span.end) == ':'
        and role_labeled(word.key) is some(role) {
      is_doubtful =
        not turns.is_empty() and may_continue_sentence(text, layout, written[index - 1], word)
      if edit turns.last() is some(previous) { previous.span.end = word.span.start }
      turns.push(Turn { span: Span { start: word.span.start, end: text.size }, role, is_doubtful })
      if is_doubtful { said.push(word) }
    } else {
      said.push(word)
    }

    previous_line = line
  }

  Transcript { words: said, turns }
}

fn Transcript.turn_index(self, at: Size) -> Int {
  @turns.partition_point(turn => turn.span.start <= at) - 1
}

pub fn Transcript.turn_at(self, at: Size) -> Turn? { @turns.get(@turn_index(at)) }

// Returns where the turn at `at` begins, if no doubtful label is really a label.
pub fn Transcript.earliest_turn_start(self, at: Size) -> Size? {
  claim if result is some(start) { start <= at }

  @turns.last_where(turn => not turn.is_doubtful and turn.span.start <= at)?.span.start
}

// Returns where the last answer at or above `at` begins. One with a doubtful label may be no answer
// at all, so it counts only if it's the first.
pub fn Transcript.last_answer_start(self, at: Size) -> Size? {
  claim if result is some(start) { start <= at }

  @turns.last_where(turn => turn.is_answer_by(at) and not turn.is_doubtful)?.span.start
    else @turns.first_where(turn => turn.is_answer_by(at))?.span.start
}

// Returns the turns that are one with the turn at `at`, if no doubtful label is really a label.
pub fn Transcript.joined_turns(self, at: Size) -> [Turn] {
  index = @turn_index(at)
  start = @turns[..index + 1].find_last_where(turn => not turn.is_doubtful) else return @turns[..0]
  below = @turns[index + 1..]
  @turns[start..index + 1 + (below.find_where(turn => not turn.is_doubtful) else below.size)]
}

pub fn Transcript.may_be_in_question(self, at: Size) -> Bool {
  @turn_at(at)?.role is some(:question) or @joined_turns(at).first()?.role is some(:question)
}

test "a label begins a turn only at the start of a line" {
  text = "Café\nP: Qual?\n  R: O plano A: sair.\n\nSó."
  transcript = Transcript(text, Layout(text), [Span { start: 0, end: text.size }])
  expect transcript.words.map(word => word.key).join(" ") == "cafe qual o plano a sair so"
  expect transcript.turn_at(0) is none
  expect transcript.turn_at(6)?.role == :question
  expect transcript.turn_at(text.size - 1)?.span.of(text) == "R: O plano A: sair.\n\nSó."
}
