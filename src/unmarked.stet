// Notices restrictions that were written down without a proper mark, as in "(pediu off)" or "isso
// é em off".
import ./agreements
import ./comments
import ./layout { Layout }
import ./marks { Mark }
import ./spans { Span }
import ./terms { Restriction }
import ./transcript { Transcript }
import ./wording { comment_hints, hints }
import ./words { Word }

// A comment that asks for a restriction. `span` runs from where that counts to the last word that
// asks for it. After a "(" that's never closed, nothing says where the comment ends, so no mark can
// be the next thing after it.
data RestrictingComment {
  comment: Span,
  restriction: Restriction,
  span: Span,
  follows_unclosed: Bool,
}

// These are ample for the part of an agreement that comes before its colon.
const preamble_bytes = 100
const preamble_words = 10

// Returns true if the words in `range` are in capitals, or are set apart on both sides.
fn stands_out(text: Str, said: [Word], range: Span) -> Bool {
  written = words.extent(said[range.start..range.end]).of(text)
  written == written.upper_ascii() or [range.start, range.end].all(edge => {
    edge == 0 or edge == said.size or words.gap_before(text, said, edge) is not " " | "-"
  })
}

// A comment may come before the name in its own turn's label, as in "(em off) Ana:".
fn has_label_between(transcript: Transcript, start: Size, end: Size) -> Bool {
  transcript.turn_at(end) is some(turn)
    and (start <= turn.span.start or start <= turn.label.name_at() < end)
}

// Returns true if a proper mark opens the restriction after `span`, before anything else is said
// and before the next label.
fn is_marked_next(
  transcript: Transcript,
  span: Span,
  restriction: Restriction,
  proper: [Mark],
) -> Bool {
  said = transcript.words
  next = said.partition_point(word => word.span.start < span.end)
  proper.any(mark => {
    mark.span.start >= span.end
      and (next == said.size or mark.span.end <= said[next].span.start)
      and mark.meaning is :terms(stated)
      and stated.changes.any(change => change.applies and change.restriction == restriction)
      and not has_label_between(transcript, span.end, mark.span.start)
  })
}

// Words in a comment count from just inside it, but no mark that comes before them can close what
// they ask for.
fn counts_from(comment: Span, phrase: Span, proper: [Mark]) -> Size {
  previous = proper.last_where(mark => mark.meaning is :terms(_) and mark.span.end <= phrase.start)
  max(comment.start + 1, previous?.span.end else 0)
}

fn RestrictingComment.extend_over(edit self, phrase: Span) {
  @span.end = max(@span.end, phrase.end)
}

fn restricting_comments(
  text: Str,
  layout: Layout,
  said: [Word],
  proper: [Mark],
) -> List<RestrictingComment> {
  parentheses = comments.find(text, layout, proper)
  var found = List<RestrictingComment>()
  if parentheses.comments.is_empty() and parentheses.unclosed.is_empty() { return found }
  for hint in comment_hints {
    for range in words.occurrences(said, words.keys(hint.phrase)) {
      span = words.extent(said[range.start..range.end])
      unclosed = parentheses.unclosed.last_where(each => each.contains(span))
      comment =
        parentheses.comments.first_where(each => each.contains(span)) else unclosed else continue
      if proper.any(mark => mark.span.contains(span)) { continue }
      start = counts_from(comment, span, proper)
      if edit found.first_where(each => {
        each.comment == comment
          and each.restriction == hint.restriction
          and each.span.start == start
      }) is some(asking) {
        asking.extend_over(span)
      } else {
        found.push(RestrictingComment {
          comment,
          restriction: hint.restriction,
          span: Span { start, end: span.end },
          follows_unclosed: unclosed is not none,
        })
      }
    }
  }

  found
}

// Returns true if `phrase` only repeats what its comment asks for.
fn RestrictingComment.stands_for(
  self,
  phrase: Span,
  restriction: Restriction,
  proper: [Mark],
) -> Bool {
  @restriction == restriction
    and @comment.overlaps(phrase)
    and @span.start == counts_from(@comment, phrase, proper)
}

// Returns true if `said` starts with a date and then terms, whatever punctuation they have.
fn starts_with_dated_terms(text: Str, said: [Word]) -> Bool {
  numbers = said.find_where(word => word.key.parse_digits(10) is none) else return false
  is_date = numbers == 3 or (numbers == 2 and words.gap_before(text, said, 1) == "/")
  is_date and wording.starts_with_terms(said[numbers..].map(word => word.key))
}

// Matches a later agreement that lacks its square brackets.
fn begins_agreement(text: Str, transcript: Transcript, index: Size) -> Bool {
  said = transcript.words
  said[index].key is "depois" | "later"
    and (agreements.is_begun(
      text[said[index].span.start..].first_bytes(preamble_bytes),
      transcript.cast.is_transcript(),
    ) or starts_with_dated_terms(text, said[index + 1..].first_items(preamble_words)))
}

// Returns a stand-in for each mark that seems to be missing from among the `proper` ones.
pub fn find(text: Str, layout: Layout, transcript: Transcript, proper: [Mark]) -> List<Mark> {
  claim every stand_in in result { stand_in.meaning is :unmarked(_) | :unreadable }

  said = transcript.words
  var commented = restricting_comments(text, layout, said, proper)
  var found = List<Mark>()
  for hint in hints {
    for range in words.occurrences(said, words.keys(hint.phrase)) {
      if hint.must_stand_out and not stands_out(text, said, range) { continue }
      span = words.extent(said[range.start..range.end])
      if edit commented.first_where(each => each.stands_for(span, hint.restriction, proper))
          is some(asking) {
        asking.extend_over(span)
      } else if not is_marked_next(transcript, span, hint.restriction, proper) {
        found.push(Mark { span, meaning: :unmarked(hint.restriction) })
      }
    }
  }

  for index, word in said {
    if begins_agreement(text, transcript, index) {
      found.push(Mark { span: word.span, meaning: :unreadable })
    }
  }

  // The words in an unreadable mark count as spoken, but that mark already withholds everything.
  found.retain(stand_in => {
    not proper.any(mark => mark.meaning is :unreadable and mark.span.overlaps(stand_in.span))
  })

  for asking in commented {
    RestrictingComment { comment, restriction, span, follows_unclosed } = asking
    if not follows_unclosed and is_marked_next(transcript, comment, restriction, proper) {
      continue
    }

    found.push(Mark { span, meaning: :unmarked(restriction) })
  }

  found
}
