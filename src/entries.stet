// Reads a speaker's names from the entries of a mark such as
// [fonte: Marta da Silva, Tita, diretora de compras].
import unicode
import ./layout
import ./names { Bearing, Name }
import ./wording
import ./words { Word }

// `gap` is the text between two words of a mark.
fn separates_entries(gap: Str) -> Bool {
  chars = gap.char_list()
  any at, c in chars {
    match c {
      ',' | ';' | '(' | ')' => true
      '-' | '–' | '—' | '/' | '|' =>
        0 < at < chars.size - 1 and chars[at - 1].is_space() and chars[at + 1].is_space()
      else => layout.ends_line(c, rest: "")
    }
  }
}

// Returns the words of each entry that has any.
fn entries_in(listed: Str) -> List<List<Word>> {
  var entries = List<List<Word>>()
  found = words.split(listed)
  for index, word in found {
    if index == 0 or separates_entries(words.gap_before(listed, found, index)) { entries.push([]) }
    entries[entries.size - 1].push(word)
  }

  entries
}

// An entry counts whole. So does each word of a proper name by itself, and each word with a capital
// in any other entry.
fn forms_of(listed: Str, entry: [Word], is_own_name: Bool) -> List<Name> {
  var forms: List<Name> = [
    Name { keys: entry.map(word => word.key), needs_capital: false, bearing: :identifies },
  ]
  parts = entry.filter(word => word.key.size > 1 and not names.is_particle_or_title(word.key))
  for index, part in parts {
    bearing = if is_own_name {
      Bearing.identifies
    } else if names.is_capitalized(listed, entry[0]) {
      :may_identify
    } else if not names.is_capitalized(listed, part) {
      continue
    } else if names.is_capitalized(listed, parts[0]) {
      :may_identify  // as in "dona Marta Figueiredo"
    } else {
      :describes
    }

    forms.push(Name { keys: [part.key], needs_capital: index > 0 or not is_own_name, bearing })
  }

  forms
}

// Reads the content of a mark that begins with one of `headings`, in any case. Returns none unless
// it gives at least one name, and nothing else.
fn parse_under(headings: [Text], content: Str) -> List<Name>? {
  (heading, some(listed)) = content.cut(':') else return none
  if not headings.has(unicode.lower(heading.trim())) { return none }
  keys = words.keys(listed)
  if keys.is_empty() or wording.suggests_restriction(keys) { return none }

  var forms = List<Name>()
  for index, entry in entries_in(listed) { forms.append(forms_of(listed, entry, index == 0)) }
  forms
}

pub fn parse(content: Str) -> List<Name>? { parse_under(["fonte", "source"], content) }

// The accent may be written as a combining character.
pub fn parse_reporter(content: Str) -> List<Name>? {
  parse_under(["repórter", "repo\u{301}rter", "reporter"], content)
}
