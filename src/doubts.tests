// Compares how far a doubt reaches back with a plain model, in every short interview.
import ./helpers { notes_of }
import ./terms { Restriction }

table Begins | written: Str {
  paragraph  | "\n\n"
  question   | "\nP: "
  answer     | "\nR: "
}

table Doubt       | written: Str          | restriction: Restriction {
  off_mark        | "[off?]"              | :off_record
  off_pair        | "[off, com nome?]"    | :off_record
  off_comment     | "(pediu off)"         | :off_record
  off_unclosed    | "(pediu off"          | :off_record
  off_wording     | "foi em off?"         | :off_record
  off_capitals    | "OFF"                 | :off_record
  unnamed_mark    | "[talvez sem nome]"   | :unnamed
  unnamed_comment | "(anonimamente?)"     | :unnamed
  unnamed_wording | "not for attribution" | :unnamed
}

test "a doubt begins at the last answer, or else at its own question or paragraph" {
  parts: List<Begins> = List.filled_by(each(1..=4), _ => each(Begins.all))
  doubt = each(Doubt.all)
  notes = notes_of("{parts.map(part => "{part.written}b").join("")} {doubt.written} b")

  first = parts.find_last_where(part => part is :answer)
    else parts.find_last_where(part => part is :question)
    else parts.size - 1
  for index, word in notes.transcript.words.filter(each => each.key == "b") {
    expect notes.standing_of(word).has(doubt.restriction) == (index >= first)
  }
}
