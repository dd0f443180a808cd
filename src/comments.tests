// Tries comments in parentheses, with generated words in them and generated marks around them.
import ./helpers { notes_of, outline, problems }
import ./terms { Restriction }

table Listed   | written: Str   | restriction: Restriction | plain: Str {
  off          | "off"          | :off_record              | "(off)"
  off_upper    | "ÓFF"          | :off_record              | "(off)"
  em_off       | "em off"       | :off_record              | "(off)"
  sem_nome     | "Sem nome"     | :unnamed                 | "(sem nome)"
  anonimato    | "anonimato"    | :unnamed                 | "(sem nome)"
  anonimo      | "anônimo"      | :unnamed                 | "(sem nome)"
  anonima      | "ANONIMA"      | :unnamed                 | "(sem nome)"
  anonimos     | "anônimos"     | :unnamed                 | "(sem nome)"
  anonimas     | "anonimas"     | :unnamed                 | "(sem nome)"
  anonimamente | "anonimamente" | :unnamed                 | "(sem nome)"
  anonymously  | "anonymously"  | :unnamed                 | "(sem nome)"
  unnamed      | "unnamed"      | :unnamed                 | "(sem nome)"
  anonymous    | "Anonymous"    | :unnamed                 | "(sem nome)"
  anonymity    | "anonymity"    | :unnamed                 | "(sem nome)"
}

// What else a comment may have in it.
table Filler  | written: Str {
  word        | " x "
  comma       | ", "
  line_break  | " x\nx "
  aside       | " [risos] "
  parentheses | " (x) "
  quoted_end  | ` [depois 2027-01-06 off: "b)"] `
}

table Around | written: Str {
  word       | " b "
  question   | "\nP: b "
  answer     | "\nR: b "
  blank_line | "\n\n"
  stray_open | " :( "
  off        | " [off] "
  on         | " [on] "
  maybe_off  | " [off?] "
  unnamed    | " [sem nome] "
  named      | " [com nome] "
}

type Fillers = List<Filler> where it.size <= 3
type Context = List<Around> where it.size <= 6

fn filled(fillers: [Filler]) -> Text { fillers.map(filler => filler.written).join("") }

fn context(parts: [Around]) -> Text { parts.map(part => part.written).join("") }

fn outline_of_b(text: Str) -> List<Text> {
  outline(text).words().map(word => "{word}").filter(word => word.ends_with("b"))
}

test "a comment with a listed word is read as the plainest one is" (
  before: Context,
  lead: Fillers,
  listed: Listed,
  rest: Fillers,
  after: Context,
) {
  // The plain comment gets the same marks, since an agreement among them restricts words too.
  agreements = filled((lead + rest).filter(filler => filler is :quoted_end))
  text = "b {context(before)}({filled(lead)}{listed.written}{filled(rest)}){context(after)} b"
  plain = "b {context(before)}{listed.plain}{agreements}{context(after)} b"
  expect outline_of_b(text) == outline_of_b(plain)
  expect problems(text).count(problem => problem is :hedged_restriction)
    == problems(plain).count(problem => problem is :hedged_restriction)
}

test "the words right after such a comment are restricted, unless a mark closes it" (
  before: Context,
  lead: Context,
  listed: Listed,
  rest: Context,
  between: Context,
) {
  closing = if listed.restriction is :off_record { Around.on } else { :named }
  inside = context(lead.filter(part => part is not :blank_line | :stray_open))
    + listed.written
    + context(rest.filter(part => part != closing and part is not :blank_line | :stray_open))
  gap = context(between.filter(part => part != closing))
  notes = notes_of("{context(before)}({inside}){gap} segredo")

  comment_end = notes.text.find_last(')') else panic("the comment is closed")
  for word in notes.transcript.words.filter(each => each.span.start > comment_end) {
    expect notes.standing_of(word).has(listed.restriction)
  }
}

test "a comment that lacks its closing parenthesis protects as if a word and one came next" (
  before: Context,
  lead: Context,
  listed: Listed,
  after: Context,
) {
  begun =
    "b {context(before)}({context(lead.filter(part => part is not :blank_line))}{listed.written}"

  // The word keeps an opening mark from being the next thing after the closed comment.
  closed = "{begun}) x{context(after)} b"
  expect outline_of_b("{begun}{context(after)} b") == outline_of_b(closed)
  expect problems("{begun}{context(after)} b") == problems(closed)
}
