// Finds the marks in a reporter's notes. A mark is anything in square brackets.
import time { Date }
import ./agreements { Agreement }
import ./asides
import ./layout { Layout }
import ./names { Name }
import ./spans { Span }
import ./speakers { Cast }
import ./terms { Restriction }
import ./transcript { Transcript }
import ./wording { Wording }
import ./entries

pub type Meaning =
  | source(List<Name>)
  | reporter(List<Name>)
  | terms(Wording)
  | later(Agreement)
  | aside                  // such as [risos] or [00:12:30]
  | unmarked(Restriction)  // words that suggest a restriction, with no brackets
  | unreadable

pub data Mark { span: Span, meaning: Meaning }

// Notation is never shown as part of a stretch.
pub fn Mark.is_notation(self) -> Bool {
  match @meaning {
    :source(_) | :reporter(_) | :terms(_) | :later(_) => true
    :aside | :unmarked(_) | :unreadable => false
  }
}

fn Mark.maker(self) -> Text? {
  if @meaning is :later(agreement) { agreement.by } else { none }
}

fn meaning_of(text: Str, span: Span, today: Date) -> Meaning {
  content = span.of(text).strip_prefix("[")?.strip_suffix("]")?.trim() else return :unreadable
  if asides.is_aside(content) { return :aside }
  if entries.parse(content) is some(given) { return :source(given) }
  if entries.parse_reporter(content) is some(given) { return :reporter(given) }
  if agreements.parse(content, span.start, today) is some(agreement) { return :later(agreement) }
  if wording.parse_interview_mark(content) is some(stated) { :terms(stated) } else { :unreadable }
}

// Returns each pair of brackets within a paragraph, and each bracket that has no partner.
fn bracketed(text: Str, layout: Layout) -> List<Span> {
  claim spans.are_in_order(result) and every span in result { span.end <= text.size }
  claim every at, byte in text.bytes {
    if byte is '[' | ']' { spans.cover(result, at) }
  }

  var found = List<Span>(), unclosed = List<Size>()
  for at, byte in text.bytes {
    if byte == '[' {
      unclosed.push(found.size)
      found.push(Span { start: at, end: at + 1 })
    } else if byte == ']' {
      if unclosed.pop() is some(index)
          and layout.paragraph(found[index].start) == layout.paragraph(at) {
        found.truncate(index + 1)  // The brackets inside a mark are part of it.
        found[index].end = at + 1
      } else {
        found.push(Span { start: at, end: at + 1 })
      }
    }
  }

  found
}

// Reads what's said around the marks. An unreadable one may hold the source's words, so they count
// as spoken.
pub fn transcript_around(found: [Mark], text: Str, layout: Layout) -> Transcript {
  proved require spans.are_in_order(found.map(mark => mark.span))
  proved require every mark in found { mark.span.end <= text.size }

  var reporters = List<List<Name>>(), sources = List<List<Name>>()
  for mark in found {
    if mark.meaning is :reporter(given) { reporters.push(given) }
    if mark.meaning is :source(given) { sources.push(given) }
  }

  unspoken = found.filter(mark => mark.meaning is not :unreadable).map(mark => mark.span)
  Transcript(text, layout, Cast(reporters, sources), spans.around(unspoken, text.size))
}

// Returns the marks in order. They don't overlap.
pub fn find(text: Str, layout: Layout, today: Date) -> List<Mark> {
  claim spans.are_in_order(result.map(mark => mark.span))
  claim every mark in result { mark.span.end <= text.size }

  // Every square bracket belongs to a mark.
  claim every at, byte in text.bytes {
    if byte is '[' | ']' {
      any mark in result { mark.span.has(at) }
    }
  }

  found = bracketed(text, layout).map(span => Mark { span, meaning: meaning_of(text, span, today) })
  if found.all(mark => mark.maker() is none) { return found }

  // Only the labels can tell whether an agreement names a source who has an answer.
  transcript = transcript_around(found, text, layout)
  found.map(mark => {
    is_misnamed = mark.maker() is some(name) and transcript.source_named(name) is none
    if is_misnamed { Mark { ..mark, meaning: :unreadable } } else { mark }
  })
}
