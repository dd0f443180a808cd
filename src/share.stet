// The copy of the notes that may be shared.
part proofs/share

import ./layout { shows }
import ./names { Name }
import ./notes { Notes }
import ./spans { Span }
import ./terms { Stretch, Terms }
import ./words

// The copy is written from these alone, so the code that writes it never sees what's withheld.
type Excerpt = on_record(Text) | unnamed(Text) | withheld

spec fn Excerpt.terms(self) -> Terms {
  match self {
    :on_record(_) => :on_record
    :unnamed(_) => :unnamed
    :withheld => :off_record
  }
}

spec fn is_faithful(excerpt: Excerpt, notes: Notes, span: Span) -> Bool {
  every at in span.start..span.end {
    match terms.standing_at(notes.rulings, at).terms() {
      :on_record => excerpt is :on_record(shown) and notes.text.slice(span.start, span.end) == shown
      :unnamed => excerpt is :unnamed(shown) and notes.text.slice(span.start, span.end) == shown
      :off_record => excerpt is :withheld
    }
  }
}

fn excerpts(notes: Notes) -> List<Excerpt> {
  // A stretch is withheld if any byte of it ends up off the record, and is otherwise kept whole.
  claim result.size == notes.stretches.size
  claim every index, excerpt in result { is_faithful(excerpt, notes, notes.stretches[index].span) }

  notes.stretches.map(stretch => excerpt_of(notes.text, stretch))
}

fn excerpt_of(text: Str, stretch: Stretch) -> Excerpt {
  match stretch.standing.terms() {
    :on_record => :on_record(stretch.span.of(text))
    :unnamed => :unnamed(stretch.span.of(text))
    :off_record => :withheld
  }
}

fn Excerpt.shown(self) -> Text {
  match self {
    :on_record(text) | :unnamed(text) => text
    :withheld => ""
  }
}

fn Excerpt.showing(self, text: Str) -> Excerpt {
  match self {
    :on_record(_) => :on_record(text)
    :unnamed(_) => :unnamed(text)
    :withheld => :withheld
  }
}

// Returns where each stretch shows the name or the colon of a transcript's label, counting from its
// own start. That name is a word by itself, even if it touches its time, as in "0:15Ana:", and
// hiding it mustn't join its turn to the one above.
fn label_fences(notes: Notes) -> List<List<Size>> {
  notes.stretches.map(stretch => {
    if not notes.transcript.cast.is_transcript() or stretch.standing.has(:off_record) { return [] }
    notes.transcript.turns_in(stretch.span)
      .flat_map(turn => [turn.name_at, turn.colon])
      .filter(at => stretch.span.has(at))
      .map(at => at - stretch.span.start)
  })
}

fn without_names(parts: [Excerpt], fences: [List<Size>], hidden_names: [Name]) -> List<Excerpt> {
  pieces = List.filled_by(parts.size, index => names.Piece {
    text: parts[index].shown(),
    fences: fences[index],
  })

  hidden = names.hide(pieces, hidden_names)
  List.filled_by(parts.size, index => parts[index].showing(hidden[index]))
}

// All of a text but its whitespace, which the layout is free to change.
spec fn visible(text: [u8]) -> [u8] { text.filter(byte => not byte.is_space()) }

// What a reader sees of these excerpts. One gap stands for any number that are withheld in a row.
spec fn seen_of(parts: [Excerpt]) -> [u8] {
  last = parts.last() else return []
  earlier = parts[..parts.size - 1]
  match last {
    :on_record(text) => seen_of(earlier) + visible(text)
    :unnamed(text) => seen_of(earlier) + seen_unnamed(text)
    :withheld if earlier.last() is some(:withheld) => seen_of(earlier)
    :withheld => seen_of(earlier) + visible("[...]")
  }
}

spec fn seen_unnamed(text: Str) -> [u8] {
  if text.is_blank() {
    visible(text)
  } else {
    visible("[sem nome] ") + visible(text) + visible(" [com nome]")
  }
}

fn labeled_unnamed(text: Str) -> Text {
  claim visible(result) == seen_unnamed(text)

  inner = Span { start: 0, end: text.size }.trimmed(text) else return text
  quoted = inner.of(text)
  proof margins_are_invisible(text, inner.start, inner.end)
  proof label_is_seen(
    text.bytes[..inner.start],
    "[sem nome] ",
    quoted,
    " [com nome]",
    text.bytes[inner.end..],
  )
  "{text[..inner.start]}[sem nome] {quoted} [com nome]{text[inner.end..]}"
}

// Leaves one space where a mark or a passage was taken out, and not two or none.
fn add_spaced(edit written: Text, piece: Str) {
  claim visible(written) == visible(old written) + visible(piece)

  last = written.bytes.last() else return written.add(piece)
  first = piece.get(0) else return
  if last == ' ' and first.is_space() { written.truncate(written.size - 1) }
  if not last.is_space() and not first.is_space() { written.push(' ') }
  written.add(if last == '\n' { piece.trim_prefix(" ") } else { piece })
}

// Returns true if the first thing that `span` shows is a transcript's turn, on its first line.
fn begins_turn(notes: Notes, span: Span) -> Bool {
  turn = notes.transcript.turn_from(span.start) else return false
  span.has(turn.span.start)
    and notes.layout.line(span.start) == notes.layout.line(turn.span.start)
    and not notes.text[span.start..turn.span.start].char_list().any(shows)
}

// Says for each stretch whether it's shown, and needs a line of its own if it follows a gap.
fn line_breaks(notes: Notes) -> List<Bool> {
  notes.stretches.map(stretch => {
    notes.transcript.cast.is_transcript()
      and not stretch.standing.has(:off_record)
      and begins_turn(notes, stretch.span)
  })
}

const spaces = ascii_set(" \t")

fn write(parts: [Excerpt], breaks: [Bool]) -> Text {
  claim visible(result) == seen_of(parts)

  var written = ""
  for index, part in parts {
    piece = match part {
      :on_record(text) => text
      :unnamed(text) => labeled_unnamed(text)
      :withheld if parts.get(index - 1) is some(:withheld) => continue
      :withheld => "[...]"
    }

    if breaks[index] and written.trim_chars(spaces).ends_with("[...]") {
      add_spaced(edit written, "\n")
    }

    add_spaced(edit written, piece)
  }

  written
}

// A transcript's labels and asides aren't anyone's words.
fn protects(notes: Notes, span: Span, source: Size) -> Bool {
  transcript = notes.transcript
  if not transcript.cast.is_transcript() {
    return not words.split_within(notes.text, span).is_empty()
  }

  words.range_in(transcript.words, span) is some(range) and transcript.protects(range, source)
}

// One name anywhere in the copy would attribute all that protects it.
fn names_to_hide(notes: Notes) -> List<Name> {
  cast = notes.transcript.cast
  cast.names_of(cast.sources_where(source => notes.stretches.any(stretch => {
    stretch.standing.has(:unnamed) and protects(notes, stretch.span, source)
  })))
}

fn shareable_excerpts(notes: Notes) -> List<Excerpt> {
  claim if names_to_hide(notes).is_empty() { result == excerpts(notes) }

  // Hiding names neither drops an excerpt nor changes its label.
  claim result.size == notes.stretches.size
  claim every index, excerpt in result { excerpt.terms() == excerpts(notes)[index].terms() }

  parts = excerpts(notes)
  hidden = names_to_hide(notes)
  if hidden.is_empty() { parts } else { without_names(parts, label_fences(notes), hidden) }
}

// The reporter's marks are left out, since an agreement quotes the very words that it withdraws.
pub fn shareable_copy(notes: Notes) -> Text {
  // Apart from whitespace, the copy is its excerpts and their labels, in order, and nothing else.
  claim if write(shareable_excerpts(notes), line_breaks(notes)).is_blank() {
    result.is_empty()
  } else {
    visible(result) == seen_of(shareable_excerpts(notes))
  }

  written = write(shareable_excerpts(notes), line_breaks(notes))
  if written.is_blank() { "" } else { "{written.trim()}\n" }
}

spec fn differ_only_off_the_record(one: Notes, other: Notes) -> Bool {
  one.text.size == other.text.size and every at in 0..one.text.size {
    terms.standing_at(one.rulings, at).has(:off_record) or one.text[at] == other.text[at]
  }
}

// Any other bytes in place of those that are off the record give the same copy, as long as the
// terms, the names to hide and the places of the labels that are shown stay as they were.
pub proof fn copy_ignores_what_is_off_the_record(one: Notes, other: Notes) {
  require differ_only_off_the_record(one, other), one.stretches == other.stretches
  require names_to_hide(one) == names_to_hide(other)
  require line_breaks(one) == line_breaks(other), label_fences(one) == label_fences(other)
  require excerpts(one) returns _, excerpts(other) returns _

  claim shareable_copy(one) == shareable_copy(other)

  prove every index in 0..one.stretches.size { excerpts(one)[index] == excerpts(other)[index] } by {
    same_excerpt(one, other, index)
  }

  prove excerpts(one) == excerpts(other)
}
