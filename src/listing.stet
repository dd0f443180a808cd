// Words the reports, which quote restricted passages and so are for the reporter's own eyes.
import printf
import unicode
import ./borrowings { Borrowing }
import ./drafts { Draft }
import ./findings { Finding }
import ./layout { Layout }
import ./notes { Notes }
import ./spans { Span }
import ./terms { Ruling, Standing, Terms }

// Puts a passage on one line that's safe to show in a terminal.
fn one_line(passage: Str) -> Text {
  printf.replace_control_chars(unicode.words(passage).join(" "))
}

fn cite(terms: Terms, deciding: [Ruling?], layout: Layout) -> Text {
  var lines = deciding.filter_map(ruling => ruling?.mark_at).map(at => layout.line(at)).sorted()
  lines.dedup()
  match lines {
    [line] => "{terms.title} (mark at line {line})"
    [first, second] => "{terms.title} (marks at lines {first} and {second})"
    else => terms.title
  }
}

// Names the terms, and the marks that had the last word on them.
fn describe(standing: Standing, layout: Layout) -> Text {
  match standing.terms() {
    :off_record => cite(:off_record, [standing.off_record], layout)
    looser => cite(looser, [standing.off_record, standing.unnamed], layout)
  }
}

pub fn list_terms(notes: Notes) -> Text {
  var listing = ""
  for stretch in notes.stretches {
    span = stretch.span.trimmed(notes.text) else continue
    listing.add("{notes.layout.lines(span)}: {describe(stretch.standing, notes.layout)}\n")
    listing.add("    {one_line(span.of(notes.text))}\n")
  }

  listing
}

fn show_name(draft: Draft, range: Span) -> Text {
  name = draft.extent(range)
  "“{one_line(name.of(draft.text))}” (line {draft.layout.line(name.start)})"
}

pub fn show_finding(
  finding: Finding,
  draft_name: Str,
  draft: Draft,
  notes_name: Str,
  notes: Notes,
) -> Text {
  Borrowing { in_draft, in_notes, standing, .. } = finding.borrowing
  used = draft.extent(in_draft)
  heading = match finding.breach {
    :off_record => "off the record"
    :attributed(ranges) =>
      "{spans.merged(ranges).map(range => show_name(draft, range)).join(", ")} named beside"
  }

  origin = notes.layout.line(notes.transcript.words[in_notes.start].span.start)
  "{draft_name}:{draft.layout.line(used.start)}: {heading}: “{one_line(used.of(draft.text))}”\n"
    + "    from {notes_name}:{origin}, {describe(standing, notes.layout)}\n"
}
