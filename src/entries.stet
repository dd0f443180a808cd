// Reads a speaker's names from the entries of a mark such as
// [fonte: Marta da Silva, Tita, diretora de compras].
import unicode
import ./layout
import ./names { Bearing, Name }
import ./wording
import ./words { Word }

// `gap` is the text between two words of a mark.
fn separates_entries(gap: Str) -> Bool {
  chars = gap.char_list()
  any at, c in chars {
    match c {
      ',' | ';' | '(' | ')' => true
      '-' | '–' | '—' | '/' | '|' =>
        0 < at < chars.size - 1 and chars[at - 1].is_space() and chars[at + 1].is_space()
      else => layout.ends_line(c, rest: "")
    }
  }
}

// Returns the words of each entry that has any.
fn entries_in(listed: Str) -> List<List<Word>> {
  var entries = List<List<Word>>()
  found = words.split(listed)
  for index, word in found {
    if index == 0 or separates_entries(words.gap_before(listed, found, index)) { entries.push([]) }
    entries[entries.size - 1].push(word)
  }

  entries
}

// An entry is always a name as a whole. Its kind says whether each of its words is one too, or only
// those with a capital, and how closely such a word bears on the speaker.
table Kind    | takes_every_word: Bool | bearing: Bearing {
  own_name    | true                   | :identifies    // the first entry
  proper_name | true                   | :may_identify  // "Secretaria de Educação"
  titled_name | false                  | :may_identify  // "dona Marta Figueiredo"
  description | false                  | :describes     // "advogado da Alfa"
}

fn may_be_name(word: Word) -> Bool {
  word.key.size > 1 and not names.is_particle_or_title(word.key)
}

fn kind_of(listed: Str, entry: [Word], is_first: Bool) -> Kind {
  if is_first { return :own_name }
  if names.is_capitalized(listed, entry[0]) { return :proper_name }
  after_titles = entry.first_where(may_be_name) else return :description
  if names.is_capitalized(listed, after_titles) { :titled_name } else { :description }
}

fn forms_of(listed: Str, entry: [Word], kind: Kind) -> List<Name> {
  whole = Name { keys: entry.map(word => word.key), needs_capital: false, bearing: :identifies }
  parts = entry.filter(word => {
    may_be_name(word) and (kind.takes_every_word or names.is_capitalized(listed, word))
  })

  var forms: List<Name> = [whole]
  for index, part in parts {
    is_first_name = kind is :own_name and index == 0
    forms.push(Name { keys: [part.key], needs_capital: not is_first_name, bearing: kind.bearing })
  }

  forms
}

// Reads the content of a mark that begins with one of `keywords`, in any case. Returns none unless
// it gives at least one name, and nothing else.
fn parse_under(keywords: [Text], content: Str) -> List<Name>? {
  (keyword, some(listed)) = content.cut(':') else return none
  if not keywords.has(unicode.lower(keyword.trim())) { return none }
  keys = words.keys(listed)
  if keys.is_empty() or wording.suggests_restriction(keys) { return none }

  var forms = List<Name>()
  for index, entry in entries_in(listed) {
    forms.append(forms_of(listed, entry, kind_of(listed, entry, is_first: index == 0)))
  }

  forms
}

pub fn parse(content: Str) -> List<Name>? { parse_under(["fonte", "source"], content) }

// The accent may be written as a combining character.
pub fn parse_reporter(content: Str) -> List<Name>? {
  parse_under(["repórter", "repo\u{301}rter", "reporter"], content)
}
