// Why laying out the copy changes only its whitespace, and why it can't depend on what's withheld.
part of share

proof fn margins_are_invisible(text: [u8], start: Int, end: Int) {
  require 0 <= start <= end <= text.size
  require every at in 0..text.size { start <= at < end or text[at].is_space() }
  claim visible(text[..start]) == [] and visible(text[end..]) == []
  claim visible(text[start..end]) == visible(text)
}

proof fn marks_are_seen(lead: [u8], opening: [u8], inner: [u8], closing: [u8], tail: [u8]) {
  require visible(lead) == [], visible(tail) == []
  claim visible(lead + opening + inner + closing + tail)
    == visible(opening) + visible(inner) + visible(closing)
}

proof fn parts_have_final_terms(parts: [Stretch], notes: Notes, found: [Caption]) {
  require captions.are_parts_of(parts, notes.stretches, found)
  claim have_final_terms(parts, notes)
}

proof fn same_excerpt(one: Notes, other: Notes, stretches: [Stretch], index: Size) {
  require index < stretches.size, differ_only_off_the_record(one, other)
  require have_final_terms(stretches, one), have_final_terms(stretches, other)
  require excerpts(one, stretches) returns _, excerpts(other, stretches) returns _
  claim excerpts(one, stretches)[index] == excerpts(other, stretches)[index]

  Stretch { span, standing } = stretches[index]
  if not standing.has(:off_record) {
    prove every at in span.start..span.end { one.text[at] == other.text[at] }
  }
}
