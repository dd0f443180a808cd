// The words of an interview, and the questions and answers that they belong to.
import ./layout { Layout }
import ./spans { Span }
import ./words { Word }

pub type Role = question | answer

// A turn begins with a label, such as "P:" or "R:" at the start of a line, and lasts until the
// next.
pub data Turn { span: Span, role: Role }

pub type Transcript {
  pub readonly words: List<Word>,  // without the labels
  turns: List<Turn>,
}
  claim every word in @words { word.span.start < word.span.end }

table role_labeled(key: Str) -> Role? {
  "p" or "pergunta" or "q" or "question" => :question
  "r" or "resposta" or "a" or "answer"   => :answer
  else                                   => none
}

// `spoken` has the parts of `text` that aren't marks, in order.
pub fn Transcript.new(text: Str, layout: Layout, spoken: [Span]) -> Transcript {
  var said = List<Word>(), turns = List<Turn>(), previous_line = 0
  for word in spoken.flat_map(span => words.split_within(text, span)) {
    line = layout.line(word.span.start)
    if line != previous_line
        and text.get(word.span.end) == ':'
        and role_labeled(word.key) is some(role) {
      if edit turns.last() is some(previous) { previous.span.end = word.span.start }
      turns.push(Turn { span: Span { start: word.span.start, end: text.size }, role })
    } else {
      said.push(word)
    }

    previous_line = line
  }

  Transcript { words: said, turns }
}

pub fn Transcript.turn_at(self, at: Size) -> Turn? {
  @turns.get(@turns.partition_point(turn => turn.span.start <= at) - 1)
}

test "a label begins a turn only at the start of a line" {
  text = "Café\nP: Qual?\n  R: O plano A: sair.\n\nSó."
  transcript = Transcript(text, Layout(text), [Span { start: 0, end: text.size }])
  expect transcript.words.map(word => word.key).join(" ") == "cafe qual o plano a sair so"
  expect transcript.turn_at(0) is none
  expect transcript.turn_at(6)?.role == :question
  expect transcript.turn_at(text.size - 1)?.span.of(text) == "R: O plano A: sair.\n\nSó."
}
