// The copy of the notes that may be shared.
import ./names { Name }
import ./notes { Notes }
import ./spans { Span }
import ./terms { Stretch }
import ./words

// The copy is written from these alone, so the code that writes it never sees what's withheld.
type Excerpt = on_record(Text) | unnamed(Text) | withheld

spec fn is_faithful(excerpt: Excerpt, notes: Notes, span: Span) -> Bool {
  every at in span.start..span.end {
    match terms.standing_at(notes.rulings, at).terms() {
      :on_record => excerpt is :on_record(shown) and notes.text.slice(span.start, span.end) == shown
      :unnamed => excerpt is :unnamed(shown) and notes.text.slice(span.start, span.end) == shown
      :off_record => excerpt is :withheld
    }
  }
}

fn excerpts(notes: Notes) -> List<Excerpt> {
  // A stretch is withheld if any byte of it ends up off the record, and is otherwise kept whole.
  claim result.size == notes.stretches.size
  claim every index, excerpt in result { is_faithful(excerpt, notes, notes.stretches[index].span) }

  notes.stretches.map(stretch => excerpt_of(notes.text, stretch))
}

fn excerpt_of(text: Str, stretch: Stretch) -> Excerpt {
  match stretch.standing.terms() {
    :on_record => :on_record(stretch.span.of(text))
    :unnamed => :unnamed(stretch.span.of(text))
    :off_record => :withheld
  }
}

fn labeled_unnamed(text: Str) -> Text {
  inner = Span { start: 0, end: text.size }.trimmed(text) else return text
  "{text[..inner.start]}[sem nome] {inner.of(text)} [com nome]{text[inner.end..]}"
}

// Leaves one space where a mark or a passage was taken out, and not two or none.
fn add_spaced(edit written: Text, piece: Str) {
  last = written.bytes.last() else return written.add(piece)
  first = piece.get(0) else return
  if last == ' ' and first.is_space() { written.truncate(written.size - 1) }
  if not last.is_space() and not first.is_space() { written.push(' ') }
  written.add(if last == '\n' { piece.trim_prefix(" ") } else { piece })
}

fn write(parts: [Excerpt], hidden_names: [Name]) -> Text {
  var written = ""
  for index, part in parts {
    piece = match part {
      :on_record(text) => names.hide(text, hidden_names)
      :unnamed(text) => labeled_unnamed(names.hide(text, hidden_names))
      :withheld if parts.get(index - 1) is some(:withheld) => continue
      :withheld => "[...]"
    }

    add_spaced(edit written, piece)
  }

  if written.is_blank() { "" } else { "{written.trim()}\n" }
}

// One name anywhere in the copy would attribute all of it.
fn must_hide_name(notes: Notes) -> Bool {
  notes.stretches.any(stretch => {
    stretch.standing.has(:unnamed) and not words.split_within(notes.text, stretch.span).is_empty()
  })
}

// The reporter's marks are left out, since an agreement quotes the very words that it withdraws.
pub fn shareable_copy(notes: Notes) -> Text {
  write(excerpts(notes), if must_hide_name(notes) { notes.names } else { [] })
}
