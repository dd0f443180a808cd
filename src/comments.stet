// Finds the reporter's comments. A comment is the text between "(" and its ")" in one paragraph,
// outside square brackets.
import ./layout { Layout }
import ./spans { Span }

// `unbracketed` has the parts of `text` that aren't marks, in order. Each comment includes its
// parentheses, and comes before any that it's inside.
pub fn find(text: Str, layout: Layout, unbracketed: [Span]) -> List<Span> {
  var found = List<Span>(), unclosed = List<Size>()
  for part in unbracketed {
    for at in part.start..part.end {
      if text[at] == '(' {
        unclosed.push(at)
      } else if text[at] == ')'
          and unclosed.pop() is some(start)
          and layout.paragraph(start) == layout.paragraph(at) {
        found.push(Span { start, end: at + 1 })
      }
    }
  }

  found
}
