// Finds the reporter's comments. A comment is the text between "(" and its ")" in one paragraph,
// outside square brackets.
import ./layout { Layout }
import ./marks { Mark }
import ./spans { Span }

// `proper` has the marks in square brackets, in order. Each comment includes its parentheses, and
// comes before any that it's inside.
pub fn find(text: Str, layout: Layout, proper: [Mark]) -> List<Span> {
  var found = List<Span>(), unclosed = List<Size>()
  for part in spans.around(proper.map(mark => mark.span), text.size) {
    for at in part.start..part.end {
      if text[at] == '(' {
        unclosed.push(at)
      } else if text[at] == ')'
          and unclosed.pop() is some(start)
          and layout.paragraph(start) == layout.paragraph(at) {
        found.push(Span { start, end: at + 1 })
      }
    }
  }

  found
}
