// What was unclear in the notes, and how it was read. No message quotes the notes, so that a
// warning can't give away a restricted passage.

pub data Warning { at: Size, problem: Problem }

pub table Problem    | message: Str {
  unclosed_off       | "no [on] closes this, so it's off the record to the end of the notes"
  unclosed_unnamed   | "no [com nome] closes this, so it's not for attribution to the end of the notes"
  never_opened       | "this ends a restriction that no mark began, so the text before it is restricted"
  hedged_restriction | "this is in doubt, so it's restricted from the start of the question, answer or paragraph"
  hedged_release     | "this is in doubt, so it releases nothing"
  unreadable_mark    | "this mark can't be read, so all of the notes are off the record until it's mended"
}
