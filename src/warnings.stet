// What was unclear in the notes, and how it was read. No message quotes the notes, so that a
// warning can't give away a restricted passage.

pub data Warning { at: Size, problem: Problem }

pub table Problem          | message: Str {
  unclosed_off             | "no [on] closes this, so it's off the record to the end of the notes"
  unclosed_unnamed         | "no [com nome] closes this, so it's not for attribution to the end of the notes"
  never_opened             | "this ends a restriction that no mark began, so the text before it is restricted"
  hedged_restriction       | "this may be a restriction, so it counts as one from the start of the last answer, or else of the question or paragraph"
  hedged_release           | "this is in doubt, so it releases nothing"
  unreadable_mark          | "this mark can't be read, so all of the notes are off the record until it's mended"
  undated                  | "the date is missing, wrong or in the future, so this comes last and releases nothing"
  hedged_agreement         | "this is in doubt, so it can restrict but releases nothing"
  ambiguous_restriction    | "this fits more than one passage, so it restricts them all"
  ambiguous_release        | "this fits more than one passage, so it releases nothing"
  unplaced_restriction     | "the passage wasn't found, so this restricts all of the notes"
  unplaced_release         | "the passage wasn't found, so this releases nothing"
  release_above_passage    | "a release has to be written below its passage, so this releases nothing"
  release_inside_number    | "this begins or ends inside a number, so it releases nothing; quote all of the number"
  release_by_nobody        | "there are several sources, and no \"por NAME\" says which speaker agreed, so this releases nothing"
  release_of_other_speaker | "none of this passage is surely from the speaker who agreed, so this releases nothing"
  partial_release          | "this releases only the paragraph with the quoted words, and not the rest of the answer"
  dates_out_of_order       | "by its date, this undoes a restriction that's written below it; check both dates"
  undoes_mark_below        | "this would undo a restriction that's written below it, so it releases nothing; if the release came later, move it down"
  second_source            | "a file is one source's notes, so these names and the earlier ones share all their terms"
  unknown_speaker          | "it isn't clear which speaker this is, so no release covers this answer, and it protects every source"
  no_name_to_hide          | "no [fonte: NAME] mark says who the source is, so their name can't be hidden"
}
