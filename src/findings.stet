// Decides which of a draft's borrowings break what was agreed.
import ./borrowings { Borrowing }
import ./drafts { Draft }
import ./names
import ./notes { Notes }
import ./spans { Span }

// `name` is a range of the draft's words.
pub type Breach = off_record | attributed(name: Span)

pub data Finding { borrowing: Borrowing, breach: Breach }

// An attribution often ends the paragraph before a quotation, or begins the one after it.
const nearby_words = 30

fn words_between(a: Span, b: Span) -> Int { max(max(a.start - b.end, b.start - a.end), 0) }

fn share_paragraph(draft: Draft, a: Span, b: Span) -> Bool {
  draft.paragraph(a.start) <= draft.paragraph(b.end - 1)
    and draft.paragraph(b.start) <= draft.paragraph(a.end - 1)
}

// `mentions` are the ranges of the draft's words that name the source.
fn breach(draft: Draft, borrowing: Borrowing, mentions: [Span]) -> Breach? {
  spec used = borrowing.in_draft
  spec is_name_beside = any name in mentions {
    (name.start <= used.end + 30 and used.start <= name.end + 30)
      or share_paragraph(draft, name, used)
  }

  claim (result is not none)
    == (borrowing.standing.has(:off_record)
      or (borrowing.standing.has(:unnamed) and is_name_beside))

  match borrowing.standing.terms() {
    :on_record => none
    :off_record => :off_record
    :unnamed => :attributed(try nearest_name(draft, borrowing.in_draft, mentions))
  }
}

fn nearest_name(draft: Draft, used: Span, mentions: [Span]) -> Span? {
  mentions
    .filter(name => words_between(name, used) <= nearby_words or share_paragraph(draft, name, used))
    .min_by(name => words_between(name, used))
}

pub fn find(draft: Draft, notes: Notes, min_words: Size) -> List<Finding> {
  mentions = names.mentions(draft.text, draft.words, notes.names)
  borrowings.find(draft, notes, min_words).filter_map(borrowing => {
    Finding { borrowing, breach: try breach(draft, borrowing, mentions) }
  })
}
