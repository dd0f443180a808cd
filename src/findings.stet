// Decides which of a draft's borrowings break what was agreed.
import ./borrowings { Borrowing }
import ./drafts { Draft }
import ./names
import ./notes { Notes }
import ./spans { Span }

// `names` are ranges of the draft's words.
pub type Breach = off_record | attributed(names: List<Span>)

pub data Finding { borrowing: Borrowing, breach: Breach }

// An attribution often ends the paragraph before a quotation, or begins the one after it.
const nearby_words = 30

fn share_paragraph(draft: Draft, a: Span, b: Span) -> Bool {
  draft.paragraph(a.start) <= draft.paragraph(b.end - 1)
    and draft.paragraph(b.start) <= draft.paragraph(a.end - 1)
}

fn is_beside(draft: Draft, a: Span, b: Span) -> Bool {
  max(a.start - b.end, b.start - a.end) <= nearby_words or share_paragraph(draft, a, b)
}

// `mentions` are the ranges of the draft's words that name the source.
fn breach(draft: Draft, borrowing: Borrowing, mentions: [Span]) -> Breach? {
  spec used = borrowing.in_draft
  spec is_name_beside = any name in mentions {
    (name.start <= used.end + 30 and used.start <= name.end + 30)
      or share_paragraph(draft, name, used)
  }

  claim (result is not none)
    == (borrowing.standing.has(:off_record)
      or (borrowing.standing.has(:unnamed) and is_name_beside))

  match borrowing.standing.terms() {
    :on_record => none
    :off_record => :off_record
    :unnamed => {
      beside = mentions.filter(name => is_beside(draft, name, borrowing.in_draft))
      if beside.is_empty() { none } else { :attributed(beside) }
    }
  }
}

pub fn find(draft: Draft, notes: Notes, min_words: Int) -> List<Finding> {
  mentions = names.mentions(draft.text, draft.words, notes.names)
  borrowings.find(draft, notes, min_words).filter_map(borrowing => {
    Finding { borrowing, breach: try breach(draft, borrowing, mentions) }
  })
}
