// A gap in a transcript's copy may take a turn's label and leave some of its words. The copy then
// writes a caption, which is a label of its own, so that they aren't taken for someone else's.
import unicode
import ./layout { shows }
import ./notes { Notes }
import ./spans { Span }
import ./terms { Standing, Stretch }
import ./transcript { Turn }
import ./words { Word }

// `turn` has the bytes of the turn that it begins. `name` is none if the copy mustn't give the one
// in the label. The caption stands for what's shown of `moved`, and for what's withheld of
// `gapless`, so neither is written after it.
pub data Caption { turn: Span, name: Text?, moved: List<Span>, gapless: Span }

spec fn Caption.stands_for(self, at: Int, standing: Standing) -> Bool {
  if standing.has(:off_record) { @gapless.has(at) } else { spans.cover(@moved, at) }
}

// All that's shown, and that the caption stands for, is its own turn's colon and undisputed name.
spec fn Caption.fits(self, turn: Turn) -> Bool {
  @turn == turn.span and every part in @moved {
    (not turn.label.is_disputed and turn.label.name.has(part))
      or (part.start == turn.label.colon and part.end == turn.label.colon + 1)
  }
}

spec fn has_nothing_off_the_record(notes: Notes, span: Span) -> Bool {
  every stretch in notes.stretches {
    not (stretch.standing.has(:off_record) and stretch.span.overlaps(span))
  }
}

// What the text has in each of `parts`, with a space between them.
pub spec fn spelled(text: [u8], parts: [Span]) -> [u8] {
  last = parts.last() else return []
  written = text.slice(last.start, last.end) else []
  if parts.size == 1 { written } else { spelled(text, parts[..parts.size - 1]) + [' '] + written }
}

// The label doesn't dispute its name, and no word of that name that may be speech is off the
// record, even in part.
pub spec fn has_harmless_name(notes: Notes, turn: Turn) -> Bool {
  not turn.label.is_disputed and every word in notes.transcript.words {
    every part in turn.label.name {
      if part.overlaps(word.span) { has_nothing_off_the_record(notes, word.span) }
    }
  }
}

// It gives no name, or else just the one in its own turn's label.
pub spec fn Caption.may_be_given_to(self, turn: Turn, notes: Notes) -> Bool {
  @turn == turn.span
    and if @name is some(given) {
      given.bytes == spelled(notes.text, turn.label.name) and has_harmless_name(notes, turn)
    }
}

spec fn shows_some_of(notes: Notes, span: Span) -> Bool {
  any stretch in notes.stretches {
    not stretch.standing.has(:off_record) and stretch.span.overlaps(span)
  }
}

pub fn is_shown(stretch: Stretch) -> Bool { not stretch.standing.has(:off_record) }

pub fn stretches_in(notes: Notes, span: Span) -> [Stretch] {
  claim every stretch in result { notes.stretches.has(stretch) and stretch.span.overlaps(span) }
  claim every stretch in notes.stretches {
    if stretch.span.overlaps(span) { result.has(stretch) }
  }

  spans.overlapping(notes.stretches, span, stretch => stretch.span)
}

fn is_all_shown(notes: Notes, span: Span) -> Bool {
  claim result == has_nothing_off_the_record(notes, span)

  stretches_in(notes, span).all(stretch => is_shown(stretch))
}

// Returns what each stretch has of `span`, from its first character that isn't whitespace.
pub fn filled_parts(notes: Notes, span: Span) -> List<Stretch> {
  stretches_in(notes, span).filter_map(stretch => {
    end = min(stretch.span.end, span.end)
    part = notes.text[max(stretch.span.start, span.start)..end]
    filled = unicode.split_prefix_where(part, c => not shows(c)).1
    if filled.is_empty() { return none }
    Stretch { ..stretch, span: Span { start: end - filled.size, end } }
  })
}

// Returns the words of a turn that count, which a doubtful label's do.
fn words_of(notes: Notes, turn: Turn) -> [Word] {
  range = words.range_in(notes.transcript.words, turn.span) else Span { start: 0, end: 0 }
  notes.transcript.words[range.start..range.end]
}

fn is_in_name(turn: Turn, word: Word) -> Bool {
  turn.label.name.any(part => part.overlaps(word.span))
}

// A label such as "Ele roubou:" may be a wrapped line, and then its words are a passage too.
fn may_give_name(notes: Notes, turn: Turn) -> Bool {
  not turn.label.is_disputed and turn.label.name.all(part => {
    words.overlapping(notes.transcript.words, part).all(word => is_all_shown(notes, word.span))
  })
}

fn name_of(notes: Notes, turn: Turn) -> Text {
  claim result.bytes == spelled(notes.text, turn.label.name)

  turn.label.name.map(part => part.of(notes.text)).join(" ")
}

// A stray "(" in one turn and ")" in another would otherwise make a comment of all that's between.
fn is_in_comment(notes: Notes, turn: Turn, word: Word) -> Bool {
  found = notes.comments
  found.get(found.partition_point(each => each.end <= word.span.start)) is some(comment)
    and comment.contains(word.span)
    and turn.span.contains(comment)
}

pub fn shows_speech(notes: Notes, turn: Turn) -> Bool {
  claim if result { shows_some_of(notes, turn.span) }

  if not stretches_in(notes, turn.span).any(is_shown) { return false }
  has_name = may_give_name(notes, turn)
  words_of(notes, turn).any(word => {
    is_all_shown(notes, word.span)
      and not is_in_comment(notes, turn, word)
      and not (has_name and is_in_name(turn, word))
  })
}

fn colon_of(turn: Turn) -> Span { Span { start: turn.label.colon, end: turn.label.colon + 1 } }

// A disputed name would mislead without the rest of its label.
pub fn shows_label(notes: Notes, turn: Turn) -> Bool {
  if turn.label.is_disputed {
    return is_all_shown(notes, Span { start: turn.span.start, end: turn.label.colon + 1 })
  }

  turn.label.name.all(part => is_all_shown(notes, part)) and is_all_shown(notes, colon_of(turn))
}

fn caption_of(notes: Notes, turn: Turn) -> Caption {
  claim result.fits(turn) and result.may_be_given_to(turn, notes)

  has_name = may_give_name(notes, turn)
  var moved = if has_name { turn.label.name } else { List<Span>() }

  // What else the label has, such as a time or a comment, leaves no gap if it's all withheld.
  var following = spans.around(moved, turn.label.colon)
    .flat_map(part => filled_parts(notes, Span { ..part, start: max(part.start, turn.span.start) }))
  shows_more = following.any(part => is_shown(part))
  if not shows_more {
    following = filled_parts(notes, Span { start: turn.label.colon + 1, end: turn.span.end })
  }

  if has_name or not shows_more { moved.push(colon_of(turn)) }
  Caption {
    turn: turn.span,
    name: if has_name { name_of(notes, turn) } else { none },
    moved,
    gapless: Span { start: turn.span.start, end: following.first()?.span.start else turn.span.end },
  }
}

// Returns the captions in order.
pub fn find(notes: Notes) -> List<Caption> {
  claim notes.transcript.cast.is_transcript() or result.is_empty()
  claim every caption in result {
    any turn in notes.transcript.turns {
      caption.fits(turn) and caption.may_be_given_to(turn, notes)
    }
  }

  // A turn that's withheld whole gets none.
  claim every caption in result { shows_some_of(notes, caption.turn) }

  if not notes.transcript.cast.is_transcript() { return [] }
  notes.transcript.turns
    .filter(turn => not shows_label(notes, turn) and shows_speech(notes, turn))
    .map(turn => caption_of(notes, turn))
}

// Returns the bytes that the caption takes out of a stretch, in order. The first begins its turn.
fn Caption.holes_in(self, stretch: Stretch) -> List<Span> {
  claim every at: Size { spans.cover(result, at) == @stands_for(at, stretch.standing) }

  if not is_shown(stretch) { return [@gapless] }
  [Span { start: @turn.start, end: @turn.start }] + @moved
}

spec fn is_part_of(part: Stretch, whole: Stretch) -> Bool {
  part.standing == whole.standing
    and whole.span.start <= part.span.start < part.span.end <= whole.span.end
}

// Returns the parts of `stretch` that lie outside `holes`, which are in order. An empty hole
// divides it.
fn around(stretch: Stretch, holes: [Span]) -> List<Stretch> {
  claim spans.are_in_order(terms.spans_of(result))
  claim every part in result { is_part_of(part, stretch) }
  claim every at in stretch.span.start..stretch.span.end {
    spans.cover(terms.spans_of(result), at) or spans.cover(holes, at)
  }

  var parts = List<Stretch>(), start = stretch.span.start
  for hole in holes {
    invariant stretch.span.start <= start and spans.are_in_order(terms.spans_of(parts))
    invariant every part in parts { is_part_of(part, stretch) and part.span.end <= start }

    end = min(hole.start, stretch.span.end)
    if start < end { parts.push(Stretch { ..stretch, span: Span { start, end } }) }
    start = max(start, max(end, hole.end))
  }

  if start < stretch.span.end {
    parts.push(Stretch { ..stretch, span: Span { ..stretch.span, start } })
  }

  parts
}

pub spec fn is_taken(at: Int, stretch: Stretch, captions: [Caption]) -> Bool {
  any caption in captions { caption.stands_for(at, stretch.standing) }
}

// `parts` has every byte of `stretches`, in order and on the same terms, apart from those that a
// caption stands for.
pub spec fn are_parts_of(parts: [Stretch], stretches: [Stretch], captions: [Caption]) -> Bool {
  spans.are_in_order(terms.spans_of(parts))
    and (every part in parts {
      any whole in stretches { is_part_of(part, whole) }
    })
    and every stretch in stretches {
      every at in stretch.span.start..stretch.span.end {
        spans.cover(terms.spans_of(parts), at) or is_taken(at, stretch, captions)
      }
    }
}

fn parts_of(stretch: Stretch, captions: [Caption]) -> List<Stretch> {
  claim are_parts_of(result, [stretch], captions)

  near = spans.overlapping(captions, stretch.span, caption => caption.turn)
  around(stretch, near.flat_map(caption => caption.holes_in(stretch)))
}

// Divides the stretches where each caption goes, and leaves out what it stands for.
pub fn make_room(stretches: [Stretch], captions: [Caption]) -> List<Stretch> {
  proved require spans.are_in_order(terms.spans_of(stretches))
  claim are_parts_of(result, stretches, captions)
  claim if captions.is_empty() { result == stretches }

  if captions.is_empty() { return copy stretches }
  var parts = List<Stretch>()
  for index, stretch in stretches {
    invariant are_parts_of(parts, stretches[..index], captions)

    parts.append(parts_of(stretch, captions))
  }

  parts
}

// Returns the caption that goes before part `index` of those that `make_room` gave, if any does.
pub fn before(parts: [Stretch], index: Size, captions: [Caption]) -> read Caption? {
  claim if result is some(caption) {
    captions.has(caption) and caption.turn.has(parts[index].span.start)
  }

  start = parts[index].span.start
  caption = try captions.get(captions.partition_point(each => each.turn.start <= start) - 1)
  is_first = index == 0 or parts[index - 1].span.start < caption.turn.start
  if is_first and caption.turn.has(start) { caption } else { none }
}
