// The copy of the notes that may be shared.
part line_starts, proofs/share

import ./captions { Caption }
import ./hiding
import ./layout { shows }
import ./names { Name }
import ./notes { Notes }
import ./spans { Span }
import ./terms { Stretch, Terms }
import ./words

// The code that writes the copy is given excerpts and not the notes, so it never sees what's
// withheld.
type Excerpt = on_record(Text) | unnamed(Text) | withheld

// The stretches as the copy has them. `given_labels` and `fences` have an item for each.
data Plan {
  stretches: List<Stretch>,
  given_labels: List<Text?>,  // the text of any caption that goes before it
  fences: List<List<Size>>,   // where a name that's hidden in it has to end
  hidden_names: List<Name>,
}

spec fn Excerpt.terms(self) -> Terms {
  match self {
    :on_record(_) => :on_record
    :unnamed(_) => :unnamed
    :withheld => :off_record
  }
}

spec fn is_faithful(excerpt: Excerpt, notes: Notes, span: Span) -> Bool {
  every at in span.start..span.end {
    match terms.standing_at(notes.rulings, at).terms() {
      :on_record => excerpt is :on_record(shown) and notes.text.slice(span.start, span.end) == shown
      :unnamed => excerpt is :unnamed(shown) and notes.text.slice(span.start, span.end) == shown
      :off_record => excerpt is :withheld
    }
  }
}

spec fn have_final_terms(stretches: [Stretch], notes: Notes) -> Bool {
  every stretch in stretches {
    stretch.span.start < stretch.span.end <= notes.text.size
      and every at in stretch.span.start..stretch.span.end {
        terms.standing_at(notes.rulings, at) == stretch.standing
      }
  }
}

fn excerpts(notes: Notes, stretches: [Stretch]) -> List<Excerpt> {
  proved require have_final_terms(stretches, notes)

  // A stretch is withheld if any byte of it ends up off the record, and is otherwise kept whole.
  claim result.size == stretches.size
  claim every index, excerpt in result { is_faithful(excerpt, notes, stretches[index].span) }

  stretches.map(stretch => excerpt_of(notes.text, stretch))
}

fn excerpt_of(text: Str, stretch: Stretch) -> Excerpt {
  match stretch.standing.terms() {
    :on_record => :on_record(stretch.span.of(text))
    :unnamed => :unnamed(stretch.span.of(text))
    :off_record => :withheld
  }
}

fn Excerpt.shown(self) -> Str {
  match self {
    :on_record(text) | :unnamed(text) => text
    :withheld => ""
  }
}

fn Excerpt.showing(self, text: Str) -> Excerpt {
  match self {
    :on_record(_) => :on_record(text)
    :unnamed(_) => :unnamed(text)
    :withheld => :withheld
  }
}

// Returns where a stretch shows the name or the colon of a transcript's label, counting from its
// own start. That name is a word by itself, even if it touches its time, as in "0:15Ana:", and
// hiding it mustn't join its turn to the one above.
fn label_fences(notes: Notes, stretch: Stretch) -> List<Size> {
  if not notes.transcript.cast.is_transcript() or stretch.standing.has(:off_record) { return [] }
  notes.transcript.turns_in(stretch.span)
    .flat_map(turn => [turn.label.name_at(), turn.label.colon])
    .filter(at => stretch.span.has(at))
    .map(at => at - stretch.span.start)
}

fn without_names(parts: [Excerpt], fences: [List<Size>], hidden_names: [Name]) -> List<Excerpt> {
  pieces = List.filled_by(parts.size, index => hiding.Piece {
    text: parts[index].shown(),
    fences: fences[index],
  })

  hidden = hiding.hide(pieces, hidden_names)
  List.filled_by(parts.size, index => parts[index].showing(hidden[index]))
}

// All of a text but its whitespace, which the layout is free to change.
spec fn visible(text: [u8]) -> [u8] { text.filter(byte => not byte.is_space()) }

// What a reader sees of these excerpts. One gap stands for any number that are withheld in a row,
// with no caption between them.
spec fn seen_of(parts: [Excerpt], given_labels: [Text?]) -> [u8] {
  last = parts.last() else return []
  earlier = parts[..parts.size - 1]
  given = given_labels.get(earlier.size)
  above = seen_of(earlier, given_labels)
    + if given is some(some(label)) { visible(label) } else { [] }
  match last {
    :on_record(text) => above + visible(text)
    :unnamed(text) => above + seen_unnamed(text)
    :withheld if earlier.last() is some(:withheld) and given is not some(some(_)) => above
    :withheld => above + visible("[...]")
  }
}

spec fn seen_unnamed(text: Str) -> [u8] {
  if text.is_blank() {
    visible(text)
  } else {
    visible("[sem nome] ") + visible(text) + visible(" [com nome]")
  }
}

fn marked_unnamed(text: Str) -> Text {
  claim visible(result) == seen_unnamed(text)

  inner = Span { start: 0, end: text.size }.trimmed(text) else return text
  quoted = inner.of(text)
  proof margins_are_invisible(text, inner.start, inner.end)
  proof marks_are_seen(
    text.bytes[..inner.start],
    "[sem nome] ",
    quoted,
    " [com nome]",
    text.bytes[inner.end..],
  )
  "{text[..inner.start]}[sem nome] {quoted} [com nome]{text[inner.end..]}"
}

// Leaves one space where a mark or a passage was taken out, and not two or none.
fn add_spaced(edit written: Text, piece: Str) {
  claim visible(written) == visible(old written) + visible(piece)

  last = written.bytes.last() else return written.add(piece)
  first = piece.get(0) else return
  if last == ' ' and first.is_space() { written.truncate(written.size - 1) }
  if not last.is_space() and not first.is_space() { written.push(' ') }
  written.add(if last == '\n' { piece.trim_prefix(" ") } else { piece })
}

// The label is a placeholder, or else the name of the turn that has byte `at`, with "[nome]" for
// any of it. That name has no word that's off the record and may be speech.
spec fn is_own_label(label: [u8], notes: Notes, at: Size) -> Bool {
  label == "[desconhecido]:".bytes or any turn in notes.transcript.turns {
    turn.span.has(at)
      and captions.has_harmless_name(notes, turn)
      and is_label_of(label, captions.spelled(notes.text, turn.label.name))
  }
}

spec fn is_label_of(label: [u8], name: [u8]) -> Bool {
  label.last() == ':' and hiding.is_masked(label[..label.size - 1], name)
}

fn caption_text(caption: Caption, hidden_names: [Name]) -> Text {
  claim if caption.name is some(name) {
    is_label_of(result, name)
  } else {
    result == "[desconhecido]:"
  }

  name = caption.name else return "[desconhecido]:"
  "{hiding.hide_in(name, hidden_names)}:"
}

fn Plan.new(notes: Notes) -> Plan {
  claim captions.are_parts_of(result.stretches, notes.stretches, captions.find(notes))
  claim have_final_terms(result.stretches, notes) and result.hidden_names == names_to_hide(notes)
  claim if not notes.transcript.cast.is_transcript() {
    result.stretches == notes.stretches and every given in result.given_labels { given is none }
  }

  // A label that's given back says nothing off the record but its own speaker's name or role.
  claim result.given_labels.size == result.stretches.size
  claim every index, given in result.given_labels {
    if given is some(label) {
      is_own_label(label, notes, result.stretches[index].span.start)
    }
  }

  found = captions.find(notes)
  stretches = captions.make_room(notes.stretches, found)
  proof parts_have_final_terms(stretches, notes, found)
  hidden_names = names_to_hide(notes)
  given_labels: List<Text?> = List.filled_by(stretches.size, index => {
    caption_text(try captions.before(stretches, index, found), hidden_names)
  })

  fences = stretches.map(stretch => label_fences(notes, stretch))
  Plan { stretches, given_labels, fences, hidden_names }
}

const spaces = ascii_set(" \t")

fn begin_line(edit written: Text) {
  claim visible(written) == visible(old written)

  last = written.trim_chars(spaces).last_bytes(4).char_list().last() else return
  if not layout.ends_line(last, rest: "") { add_spaced(edit written, "\n") }
}

fn write(parts: [Excerpt], given_labels: [Text?], starts_line: [Bool]) -> Text {
  claim visible(result) == seen_of(parts, given_labels)

  var written = ""
  for index, part in parts {
    given = given_labels[index]
    piece = match part {
      :on_record(text) => text
      :unnamed(text) => marked_unnamed(text)
      :withheld if parts.get(index - 1) is some(:withheld) and given is none => continue
      :withheld => "[...]"
    }

    if starts_line[index] { begin_line(edit written) }
    if given is some(label) { written.add(label) }
    add_spaced(edit written, piece)
  }

  written
}

fn without_margins(written: Str) -> Text {
  claim if written.is_blank() { result.is_empty() } else { visible(result) == visible(written) }

  if written.is_blank() { "" } else { "{written.trim()}\n" }
}

// A transcript's labels and asides aren't anyone's words.
fn protects(notes: Notes, span: Span, source: Size) -> Bool {
  transcript = notes.transcript
  if not transcript.cast.is_transcript() {
    return not words.split_within(notes.text, span).is_empty()
  }

  words.range_in(transcript.words, span) is some(range) and transcript.protects(range, source)
}

// One name anywhere in the copy would attribute all that protects it.
fn names_to_hide(notes: Notes) -> List<Name> {
  cast = notes.transcript.cast
  cast.names_of(cast.sources_where(source => notes.stretches.any(stretch => {
    stretch.standing.has(:unnamed) and protects(notes, stretch.span, source)
  })))
}

fn shareable_excerpts(notes: Notes, plan: Plan) -> List<Excerpt> {
  proved require have_final_terms(plan.stretches, notes)
  claim if plan.hidden_names.is_empty() { result == excerpts(notes, plan.stretches) }

  // Hiding names neither drops an excerpt nor changes its terms.
  claim result.size == plan.stretches.size
  claim every index, excerpt in result {
    excerpt.terms() == excerpts(notes, plan.stretches)[index].terms()
  }

  parts = excerpts(notes, plan.stretches)
  hidden = plan.hidden_names
  if hidden.is_empty() { parts } else { without_names(parts, plan.fences, hidden) }
}

// The reporter's marks are left out, since an agreement quotes the very words that it withdraws.
pub fn shareable_copy(notes: Notes) -> Text {
  // Apart from whitespace, the copy is its excerpts, their [sem nome] marks and their captions, in
  // order, and nothing else.
  spec shown = shareable_excerpts(notes, Plan(notes))
  claim if write(shown, Plan(notes).given_labels, line_starts(notes, Plan(notes), shown))
      .is_blank() {
    result.is_empty()
  } else {
    visible(result) == seen_of(shown, Plan(notes).given_labels)
  }

  plan = Plan(notes)
  parts = shareable_excerpts(notes, plan)
  without_margins(write(parts, plan.given_labels, line_starts(notes, plan, parts)))
}

spec fn differ_only_off_the_record(one: Notes, other: Notes) -> Bool {
  one.text.size == other.text.size and every at in 0..one.text.size {
    terms.standing_at(one.rulings, at).has(:off_record) or one.text[at] == other.text[at]
  }
}

// Any other bytes in place of those that are off the record give the same copy, as long as the
// terms, the names to hide, the captions, the places of the labels that are shown and the excerpts
// that begin a line stay as they were.
pub proof fn copy_ignores_what_is_off_the_record(one: Notes, other: Notes) {
  require differ_only_off_the_record(one, other), one.stretches == other.stretches
  require Plan(one) == Plan(other)

  spec planned = Plan(one).stretches

  require excerpts(one, planned) returns _, excerpts(other, planned) returns _

  spec shown = shareable_excerpts(one, Plan(one))

  require line_starts(one, Plan(one), shown) == line_starts(other, Plan(one), shown)

  claim shareable_copy(one) == shareable_copy(other)

  prove every index in 0..planned.size {
    excerpts(one, planned)[index] == excerpts(other, planned)[index]
  } by {
    same_excerpt(one, other, planned, index)
  }

  prove excerpts(one, planned) == excerpts(other, planned)
}
