// Recognizes a speaker's names in a text. entries.stet reads them from the speaker's mark.
import unicode
import ./spans { Span }
import ./words { Word }

// How closely a name bears on its speaker, closest first.
pub type Bearing =
  | identifies    // a whole entry, or a word of the first
  | may_identify  // a word of a later proper name, which may be their own or their workplace's
  | describes     // a word such as "Alfa" in "advogado da Alfa"

// `needs_capital` tells the surname Dias from "três dias".
pub data Name { keys: List<Text>, needs_capital: Bool, bearing: Bearing }

const particles_and_titles: List<Text> = [
  "da", "das", "de", "do", "dos", "dr", "dra", "sr", "sra", "dona", "seu", "the", "of", "mr", "ms",
]

pub fn is_particle_or_title(key: Str) -> Bool { particles_and_titles.has(key) }

pub fn is_capitalized(text: Str, word: Word) -> Bool {
  unicode.is_upper(word.span.of(text).char_list()[0])
}

// Returns each range of `said` that spells one of the names. They may overlap.
pub fn matches(text: Str, said: [Word], names: [Name]) -> List<Span> {
  names.flat_map(name => {
    words.occurrences(said, name.keys).filter(range => {
      not name.needs_capital or is_capitalized(text, said[range.start])
    })
  })
}

// Returns the ranges of `said` that name the source, in order. Those that touch are joined.
pub fn mentions(text: Str, said: [Word], names: [Name]) -> List<Span> {
  spans.merged(matches(text, said, names))
}

// Particles that aren't listed, such as "e" and "van", are no longer than this.
const longest_little_word = 3

// A number isn't one, since "Marta 2" may be another Marta.
fn is_little_word_of(names: [Name], key: Str) -> Bool {
  is_short = key.size <= longest_little_word and key.bytes.all(byte => byte.is_letter())
  (is_short or is_particle_or_title(key)) and names.any(name => name.keys.has(key))
}

// Returns the bearing of the closest of the names that `said` has. It's none unless `said` has
// some, and nothing else but little words and titles from the same mark.
pub fn bearing_of(text: Str, said: [Word], names: [Name]) -> Bearing? {
  named = mentions(text, said, names)
  are_all_names = not named.is_empty() and spans.around(named, said.size).all(rest => {
    said[rest.start..rest.end].all(word => is_little_word_of(names, word.key))
  })

  if not are_all_names { return none }
  Bearing.all.first_where(bearing => {
    not matches(text, said, names.filter(name => name.bearing == bearing)).is_empty()
  })
}
