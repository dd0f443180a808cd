// Lists every stretch of the notes with its final terms, for the reporter's own eyes.
import printf
import unicode
import ./layout { Layout }
import ./notes { Notes }
import ./terms { Ruling, Standing, Terms }

// Puts a passage on one line that's safe to show in a terminal.
pub fn one_line(passage: Str) -> Text {
  printf.replace_control_chars(unicode.words(passage).join(" "))
}

fn cite(terms: Terms, deciding: [Ruling?], layout: Layout) -> Text {
  var lines = deciding.filter_map(ruling => ruling?.mark_at).map(at => layout.line(at)).sorted()
  lines.dedup()
  match lines {
    [line] => "{terms.label} (mark at line {line})"
    [first, second] => "{terms.label} (marks at lines {first} and {second})"
    else => terms.label
  }
}

// Names the terms, and the marks that had the last word on them.
pub fn describe(standing: Standing, layout: Layout) -> Text {
  match standing.terms() {
    :off_record => cite(:off_record, [standing.off_record], layout)
    looser => cite(looser, [standing.off_record, standing.unnamed], layout)
  }
}

pub fn list_terms(notes: Notes) -> Text {
  var listing = ""
  for stretch in notes.stretches {
    span = stretch.span.trimmed(notes.text) else continue
    listing.add("{notes.layout.lines(span)}: {describe(stretch.standing, notes.layout)}\n")
    listing.add("    {one_line(span.of(notes.text))}\n")
  }

  listing
}
