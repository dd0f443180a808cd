// The words that state terms, in a mark or without one, in Portuguese and in English.
import ./terms { Restriction }
import ./words

pub data Change { restriction: Restriction, applies: Bool }

// Hedged terms, as in "off?" or "talvez on", may restrict but never release.
pub data Wording { changes: List<Change>, is_hedged: Bool }

const longest_phrase = 3
const hedges: List<Text> = ["talvez", "acho", "que", "maybe"]
const neutral_punctuation = ascii_set(" \t\r\n,:.!/-")

table change_named(phrase: Str) -> Change? {
  "off" or "em off" or "off the record"      => Change { restriction: :off_record, applies: true }
  "on" or "em on" or "on the record"         => Change { restriction: :off_record, applies: false }
  "fim off" or "fim do off" or "end off"     => Change { restriction: :off_record, applies: false }
  "sem nome" or "unnamed" or "not for attribution" => Change { restriction: :unnamed, applies: true }
  "com nome" or "named" or "for attribution" => Change { restriction: :unnamed, applies: false }
  "fim sem nome" or "end sem nome" or "end unnamed" => Change { restriction: :unnamed, applies: false }
  else                                       => none
}

fn changes_named(keys: [Text]) -> List<Change>? {
  if change_named(keys.join(" ")) is some(change) { return [change] }

  for size in 1..min(keys.size, longest_phrase + 1) {
    first = change_named(keys[..size].join(" ")) else continue
    second = change_named(keys[size..].join(" ")) else continue
    if first.restriction != second.restriction { return [first, second] }
  }

  none
}

// Reads terms such as "off", "/off" or "on, sem nome". Returns none if there's any other word, or
// if they speak of one restriction twice.
pub fn parse(text: Str) -> Wording? {
  found = words.split(text)
  var keys = found.map(word => word.key).filter(key => not hedges.has(key))
  is_hedged = keys.size < found.size or any index in 0..found.size + 1 {
    not words.gap_before(text, found, index).trim_chars(neutral_punctuation).is_empty()
  }

  if text.trim().starts_with("/") { keys.insert(0, "end") }
  Wording { changes: try changes_named(keys), is_hedged }
}

// Returns true if the first words of `keys`, apart from hedges, name a term.
pub fn starts_with_terms(keys: [Text]) -> Bool {
  firm = keys.filter(key => not hedges.has(key))
  any size in 1..=longest_phrase { change_named(firm.first_items(size).join(" ")) is not none }
}

// In the interview, a pair's second term may have a closing slash too, as in "sem nome, /off". With
// no comma, a slash that leans on that term might close it or just separate it, so it can't be
// read.
pub fn parse_interview_mark(text: Str) -> Wording? {
  (first, some(second)) = text.cut_last('/') else return parse(text)
  if parse(first) is none or parse(second) is none { return parse(text) }
  if first.trim_end().ends_with(",") { return parse("{first} end {second}") }

  leans_on_second = first.trim_end() != first and second.trim_start() == second
  if leans_on_second { none } else { parse(text) }
}

// Words that ask for a restriction with no mark. A phrase that also has everyday uses counts only
// where it stands out from its sentence.
pub data Hint { phrase: Text, restriction: Restriction, must_stand_out: Bool = false }

pub const hints: List<Hint> = [
  Hint { phrase: "off", restriction: :off_record, must_stand_out: true },
  Hint { phrase: "em off", restriction: :off_record },
  Hint { phrase: "é off", restriction: :off_record },
  Hint { phrase: "era off", restriction: :off_record },
  Hint { phrase: "foi off", restriction: :off_record },
  Hint { phrase: "off the record", restriction: :off_record },
  Hint { phrase: "sem nome", restriction: :unnamed, must_stand_out: true },
  Hint { phrase: "não me cite", restriction: :unnamed },
  Hint { phrase: "não me identifique", restriction: :unnamed },
  Hint { phrase: "não cite meu nome", restriction: :unnamed },
  Hint { phrase: "unnamed", restriction: :unnamed, must_stand_out: true },
  Hint { phrase: "not for attribution", restriction: :unnamed },
  Hint { phrase: "don't name me", restriction: :unnamed },
]

// These count anywhere in a comment.
pub const comment_hints: List<Hint> = [
  Hint { phrase: "off", restriction: :off_record },
  Hint { phrase: "sem nome", restriction: :unnamed },
  Hint { phrase: "anonimato", restriction: :unnamed },
  Hint { phrase: "anônimo", restriction: :unnamed },
  Hint { phrase: "anônima", restriction: :unnamed },
  Hint { phrase: "anônimos", restriction: :unnamed },
  Hint { phrase: "anônimas", restriction: :unnamed },
  Hint { phrase: "anonimamente", restriction: :unnamed },
  Hint { phrase: "unnamed", restriction: :unnamed },
  Hint { phrase: "anonymous", restriction: :unnamed },
  Hint { phrase: "anonymously", restriction: :unnamed },
  Hint { phrase: "anonymity", restriction: :unnamed },
]

// A restriction that's tucked into another part of a mark mustn't be taken for a name or a
// quotation. That goes for any of the hints, and for words that are merely like them.
pub fn suggests_restriction(keys: [Text]) -> Bool {
  written = " {keys.join(" ")} "
  (hints + comment_hints).any(hint => written.contains(" {words.keys(hint.phrase).join(" ")} "))
    or keys.any(
      key => key is "nome" | "attribution" or key.starts_with("anonim") or key.starts_with("anonym")
    )
}

test "terms are read in either language" {
  off = Change { restriction: :off_record, applies: true }
  on = Change { restriction: :off_record, applies: false }
  unnamed = Change { restriction: :unnamed, applies: true }
  expect parse(each("off", " EM OFF ", "off-the-record"))?.changes == [off]
  expect parse(each("on", "/off", "fim do off", "On the record"))?.changes == [on]
  expect parse(each("on, sem nome", "on the record, not for attribution"))?.changes == [on, unnamed]
}

test "anything else isn't guessed at" {
  expect parse(each("", "of", "/on", "on/off", "off on", "não é on", "on até amanhã")) is none
}
