// The words with which a mark states terms, in Portuguese and in English.
import ./terms { Restriction }
import ./words

pub data Change { restriction: Restriction, applies: Bool }

table change_named(phrase: Str) -> Change? {
  "off" or "em off" or "off the record"      => Change { restriction: :off_record, applies: true }
  "on" or "em on" or "on the record"         => Change { restriction: :off_record, applies: false }
  "fim off" or "fim do off" or "end off"     => Change { restriction: :off_record, applies: false }
  "sem nome" or "unnamed" or "not for attribution" => Change { restriction: :unnamed, applies: true }
  "com nome" or "named" or "for attribution" => Change { restriction: :unnamed, applies: false }
  "fim sem nome" or "end sem nome" or "end unnamed" => Change { restriction: :unnamed, applies: false }
  else                                       => none
}

// Reads terms such as "off", "/off" or "on, sem nome". Returns none if there's any other word, or
// if they speak of one restriction twice.
pub fn read_changes(text: Str) -> List<Change>? {
  var keys = words.keys(text)
  if text.trim().starts_with("/") { keys.insert(0, "end") }
  if change_named(keys.join(" ")) is some(change) { return [change] }

  for size in 1..min(keys.size, longest_phrase + 1) {
    first = change_named(keys[..size].join(" ")) else continue
    second = change_named(keys[size..].join(" ")) else continue
    if first.restriction != second.restriction { return [first, second] }
  }

  none
}

const longest_phrase = 3

test "terms are read in either language" {
  off = Change { restriction: :off_record, applies: true }
  on = Change { restriction: :off_record, applies: false }
  unnamed = Change { restriction: :unnamed, applies: true }
  expect read_changes(each("off", " EM OFF ", "off-the-record")) == [off]
  expect read_changes(each("on", "/off", "fim do off", "On the record")) == [on]
  expect read_changes(each("on, sem nome", "on the record, not for attribution")) == [on, unnamed]
}

test "anything else isn't guessed at" {
  expect read_changes(each("", "of", "/on", "on/off", "off on", "não é on", "on até amanhã"))
    is none
}
