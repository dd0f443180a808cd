// Decides which of a draft's borrowings break what was agreed.
import ./borrowings { Borrowing }
import ./drafts { Draft }
import ./names
import ./notes { Notes }
import ./spans { Span }

// `names` are ranges of the draft's words, a source at a time. Two sources' may overlap.
pub type Breach = off_record | attributed(names: List<Span>)

pub data Finding { borrowing: Borrowing, breach: Breach }

// An attribution often ends the paragraph before a quotation, or begins the one after it.
const nearby_words = 30

spec fn have_words_in_one_paragraph(draft: Draft, a: Span, b: Span) -> Bool {
  any i in a.start..min(a.end, draft.words.size) {
    any j in b.start..min(b.end, draft.words.size) {
      draft.layout.is_one_paragraph(draft.words[i].span.start, draft.words[j].span.start)
    }
  }
}

fn share_paragraph(draft: Draft, a: Span, b: Span) -> Bool {
  claim if have_words_in_one_paragraph(draft, a, b) { result }

  draft.paragraph(a.start) <= draft.paragraph(b.end - 1)
    and draft.paragraph(b.start) <= draft.paragraph(a.end - 1)
}

// At most 30 words come between the two, or a word of each is in one paragraph.
spec fn is_near(draft: Draft, name: Span, used: Span) -> Bool {
  (name.start <= used.end + 30 and used.start <= name.end + 30)
    or have_words_in_one_paragraph(draft, name, used)
}

fn is_beside(draft: Draft, a: Span, b: Span) -> Bool {
  claim every part: Span {
    if b.contains(part) and is_near(draft, a, part) { result }
  }

  max(a.start - b.end, b.start - a.end) <= nearby_words or share_paragraph(draft, a, b)
}

// `mentions` are the ranges of the draft's words that name a source whom it protects.
fn breach(draft: Draft, borrowing: Borrowing, mentions: [Span]) -> Breach? {
  spec used = borrowing.in_draft
  spec is_name_beside = any name in mentions {
    (name.start <= used.end + 30 and used.start <= name.end + 30)
      or share_paragraph(draft, name, used)
  }

  claim (result is not none)
    == (borrowing.standing.has(:off_record)
      or (borrowing.standing.has(:unnamed) and is_name_beside))

  claim (result is some(:off_record)) == borrowing.standing.has(:off_record)
  claim every name in mentions {
    every part: Span {
      if borrowing.standing.terms() is :unnamed
          and used.contains(part)
          and is_near(draft, name, part) {
        result is some(:attributed(named)) and named.has(name)
      }
    }
  }

  claim if result is some(:attributed(named)) {
    every name in named { mentions.has(name) }
  }

  match borrowing.standing.terms() {
    :on_record => none
    :off_record => :off_record
    :unnamed => {
      beside = mentions.filter(name => is_beside(draft, name, borrowing.in_draft))
      if beside.is_empty() { none } else { :attributed(beside) }
    }
  }
}

// `mentions` has each source's.
fn protected_mentions(notes: Notes, borrowing: Borrowing, mentions: [List<Span>]) -> List<Span> {
  proved require mentions.size == notes.transcript.cast.sources.size
  claim every name: Span {
    result.has(name) == is_protected(name, notes, borrowing, mentions)
  }

  borrowing.protected(notes).flat_map(source => mentions[source])
}

spec fn is_protected(
  name: Span,
  notes: Notes,
  borrowing: Borrowing,
  mentions: [List<Span>],
) -> Bool {
  any source, named in mentions { borrowing.protects(source, notes) and named.has(name) }
}

fn breaches(
  draft: Draft,
  notes: Notes,
  taken: [Borrowing],
  mentions: [List<Span>],
) -> List<Finding> {
  proved require mentions.size == notes.transcript.cast.sources.size
  claim every one in taken {
    if one.standing.terms() is :off_record {
      result.has(Finding { borrowing: one, breach: :off_record })
    }
  }

  claim every one in taken {
    every name: Span {
      every part: Span {
        if is_protected(name, notes, one, mentions)
            and one.in_draft.contains(part)
            and is_near(draft, name, part) {
          any found in result {
            found.borrowing == one and found.breach is :attributed(beside) and beside.has(name)
          }
        }
      }
    }
  }

  claim every found in result {
    taken.has(found.borrowing) and match found.breach {
      :off_record => found.borrowing.standing.terms() is :off_record
      :attributed(beside) => found.borrowing.standing.terms() is :unnamed
        and every name in beside { is_protected(name, notes, found.borrowing, mentions) }
    }
  }

  taken.filter_map(borrowing => {
    protected = protected_mentions(notes, borrowing, mentions)
    Finding { borrowing, breach: try breach(draft, borrowing, protected) }
  })
}

// Returns true if `earlier` has all of this one's words, and all of the names beside them.
fn Finding.repeats(self, earlier: Finding) -> Bool {
  earlier.borrowing.in_draft.contains(@borrowing.in_draft)
    and @breach is :attributed(beside)
    and earlier.breach is :attributed(reported)
    and beside.all(name => reported.has(name))
}

// The same words may be in one source's answer and in a question, which protects that source too.
fn without_repeats(candidates: [Finding]) -> List<Finding> {
  claim every one in result { candidates.has(one) }
  claim every one in candidates {
    result.has(one) or any earlier in result { one.repeats(earlier) }
  }

  var kept = List<Finding>()
  for finding in candidates {
    if finding.breach is :off_record or not kept.any(earlier => finding.repeats(earlier)) {
      kept.push(finding)
    }
  }

  kept
}

pub fn find(draft: Draft, notes: Notes, min_words: Int) -> List<Finding> {
  // Words taken from an off-the-record passage are reported, unless they're excused.
  claim every used: Borrowing {
    if used.is_taken(draft, notes, min_words) and used.standing.terms() is :off_record {
      used.is_excused(draft, notes, min_words) or any found in result {
        found.borrowing.stands_for(used) and found.breach is :off_record
      }
    }
  }

  // So is each mention of a source near words that are not for attribution, and may be theirs.
  claim every source, given in notes.transcript.cast.sources {
    every name in names.mentions(draft.text, draft.words, given) {
      every used: Borrowing {
        if used.is_taken(draft, notes, min_words)
            and used.protects(source, notes)
            and is_near(draft, name, used.in_draft) {
          used.is_excused(draft, notes, min_words) or any found in result {
            found.borrowing.stands_for(used)
              and found.breach is :attributed(beside)
              and beside.has(name)
          }
        }
      }
    }
  }

  // Only restricted words that the draft really took are reported.
  claim every found in result {
    found.borrowing.is_taken(draft, notes, min_words)
      and found.borrowing.standing.terms() is not :on_record
  }

  // And only the names that those words protect.
  claim every found in result {
    if found.breach is :attributed(beside) {
      every name in beside {
        any source, given in notes.transcript.cast.sources {
          found.borrowing.protects(source, notes)
            and names.mentions(draft.text, draft.words, given).has(name)
        }
      }
    }
  }

  sources = notes.transcript.cast.sources
  mentions = sources.map(given => names.mentions(draft.text, draft.words, given))
  prove every source, given in sources {
    mentions[source] == names.mentions(draft.text, draft.words, given)
  }

  without_repeats(breaches(draft, notes, borrowings.find(draft, notes, min_words), mentions))
}
