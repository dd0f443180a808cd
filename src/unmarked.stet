// Notices restrictions that were written down without a proper mark, as in "(off)" or "isso é em
// off".
import ./agreements
import ./marks { Mark }
import ./spans { Span }
import ./terms { Restriction }
import ./words { Word }

// A phrase that also has everyday uses counts only where it stands out from its sentence.
data Hint { phrase: Text, restriction: Restriction, must_stand_out: Bool = false }

const hints: List<Hint> = [
  Hint { phrase: "off", restriction: :off_record, must_stand_out: true },
  Hint { phrase: "em off", restriction: :off_record },
  Hint { phrase: "é off", restriction: :off_record },
  Hint { phrase: "era off", restriction: :off_record },
  Hint { phrase: "foi off", restriction: :off_record },
  Hint { phrase: "off the record", restriction: :off_record },
  Hint { phrase: "sem nome", restriction: :unnamed, must_stand_out: true },
  Hint { phrase: "não me cite", restriction: :unnamed },
  Hint { phrase: "não me identifique", restriction: :unnamed },
  Hint { phrase: "não cite meu nome", restriction: :unnamed },
  Hint { phrase: "unnamed", restriction: :unnamed, must_stand_out: true },
  Hint { phrase: "not for attribution", restriction: :unnamed },
  Hint { phrase: "don't name me", restriction: :unnamed },
]

// This is ample for the part of an agreement that comes before its colon.
const heading_bytes = 100

// Returns true if the words in `range` are in capitals, or are set apart on both sides.
fn stands_out(text: Str, said: [Word], range: Span) -> Bool {
  written = words.extent(said[range.start..range.end]).of(text)
  written == written.upper_ascii() or [range.start, range.end].all(edge => {
    edge == 0 or edge == said.size or words.gap_before(text, said, edge) is not " " | "-"
  })
}

// Returns true if a proper mark opens the restriction before anything else is said.
fn is_marked_next(said: [Word], range: Span, restriction: Restriction, proper: [Mark]) -> Bool {
  proper.any(mark => {
    mark.span.start >= said[range.end - 1].span.end
      and (range.end == said.size or mark.span.end <= said[range.end].span.start)
      and mark.meaning is :terms(stated)
      and stated.changes.any(change => change.applies and change.restriction == restriction)
  })
}

// Matches a later agreement that lacks its square brackets.
fn begins_agreement(text: Str, word: Word) -> Bool {
  word.key is "depois" | "later"
    and agreements.is_begun(text[word.span.start..].first_bytes(heading_bytes))
}

// Returns a stand-in for each mark that seems to be missing from among the `proper` ones.
pub fn find(text: Str, said: [Word], proper: [Mark]) -> List<Mark> {
  var found = List<Mark>()
  for hint in hints {
    for range in words.occurrences(said, words.keys(hint.phrase)) {
      if hint.must_stand_out and not stands_out(text, said, range) { continue }
      if is_marked_next(said, range, hint.restriction, proper) { continue }
      span = words.extent(said[range.start..range.end])
      found.push(Mark { span, meaning: :unmarked(hint.restriction) })
    }
  }

  for word in said {
    if begins_agreement(text, word) { found.push(Mark { span: word.span, meaning: :unreadable }) }
  }

  found.filter(stand_in => not proper.any(mark => mark.span.overlaps(stand_in.span)))
}
