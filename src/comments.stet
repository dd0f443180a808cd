// Finds the reporter's comments. A comment is the text between "(" and its ")" in one paragraph,
// outside square brackets.
import ./layout { Layout }
import ./marks { Mark }
import ./spans { Span }

pub data Parentheses {
  comments: List<Span>,  // Each includes its parentheses, and comes before any that it's inside.
  unclosed: List<Span>,  // from each other "(" to the end of its paragraph, in order
}

// `parts` has the text between the marks, in order.
pub fn find_in(text: Str, layout: Layout, parts: [Span]) -> Parentheses {
  var comments = List<Span>(), waiting = List<Size>()
  for part in parts {
    for at in part.start..part.end {
      if text[at] == '(' {
        waiting.push(at)
      } else if text[at] == ')'
          and waiting.last() is some(start)
          and layout.paragraph(start) == layout.paragraph(at) {
        comments.push(Span { start, end: at + 1 })
        _ = waiting.pop()
      }
    }
  }

  unclosed = waiting.map(start => layout.paragraph_within(Span { start, end: text.size }, start))
  Parentheses { comments, unclosed }
}

// `proper` has the marks in square brackets, in order.
pub fn find(text: Str, layout: Layout, proper: [Mark]) -> Parentheses {
  find_in(text, layout, spans.around(proper.map(mark => mark.span), text.size))
}
