// The ways in which a text could identify a speaker, from a mark such as
// [fonte: Marta da Silva, Tita, diretora de compras].
import unicode
import ./asides
import ./layout
import ./spans { Span }
import ./wording
import ./words { Word }

// How closely a name bears on its speaker, closest first.
pub type Bearing =
  | identifies    // a whole entry, or a word of the first
  | may_identify  // a word of a later proper name, which may be their own or their workplace's
  | describes     // a word such as "Alfa" in "advogado da Alfa"

// `needs_capital` tells the surname Dias from "três dias".
pub data Name { keys: List<Text>, needs_capital: Bool, bearing: Bearing }

const particles_and_titles: List<Text> = [
  "da", "das", "de", "do", "dos", "dr", "dra", "sr", "sra", "dona", "seu", "the", "of", "mr", "ms",
]

pub fn is_capitalized(text: Str, word: Word) -> Bool {
  unicode.is_upper(word.span.of(text).char_list()[0])
}

// `gap` is the text between two words of a mark.
fn separates_entries(gap: Str) -> Bool {
  chars = gap.char_list()
  any at, c in chars {
    match c {
      ',' | ';' | '(' | ')' => true
      '-' | '–' | '—' | '/' | '|' =>
        0 < at < chars.size - 1 and chars[at - 1].is_space() and chars[at + 1].is_space()
      else => layout.ends_line(c, rest: "")
    }
  }
}

// Returns the words of each entry that has any.
fn entries_in(listed: Str) -> List<List<Word>> {
  var entries = List<List<Word>>()
  found = words.split(listed)
  for index, word in found {
    if index == 0 or separates_entries(words.gap_before(listed, found, index)) { entries.push([]) }
    entries[entries.size - 1].push(word)
  }

  entries
}

// An entry counts whole. So does each word of a proper name by itself, and each word with a capital
// in any other entry.
fn forms_of(listed: Str, entry: [Word], is_own_name: Bool) -> List<Name> {
  var forms: List<Name> = [
    Name { keys: entry.map(word => word.key), needs_capital: false, bearing: :identifies },
  ]
  parts = entry.filter(word => word.key.size > 1 and not particles_and_titles.has(word.key))
  for index, part in parts {
    bearing = if is_own_name {
      Bearing.identifies
    } else if is_capitalized(listed, entry[0]) {
      :may_identify
    } else if not is_capitalized(listed, part) {
      continue
    } else if is_capitalized(listed, parts[0]) {
      :may_identify  // as in "dona Marta Figueiredo"
    } else {
      :describes
    }

    forms.push(Name { keys: [part.key], needs_capital: index > 0 or not is_own_name, bearing })
  }

  forms
}

// Reads the content of a mark that begins with one of `headings`, in any case. Returns none unless
// it gives at least one name, and nothing else.
fn parse_under(headings: [Text], content: Str) -> List<Name>? {
  (heading, some(listed)) = content.cut(':') else return none
  if not headings.has(unicode.lower(heading.trim())) { return none }
  keys = words.keys(listed)
  if keys.is_empty() or wording.suggests_restriction(keys) { return none }

  var forms = List<Name>()
  for index, entry in entries_in(listed) { forms.append(forms_of(listed, entry, index == 0)) }
  forms
}

pub fn parse(content: Str) -> List<Name>? { parse_under(["fonte", "source"], content) }

// The accent may be written as a combining character.
pub fn parse_reporter(content: Str) -> List<Name>? {
  parse_under(["repórter", "repo\u{301}rter", "reporter"], content)
}

fn matches(text: Str, said: [Word], names: [Name]) -> List<Span> {
  names.flat_map(name => {
    words.occurrences(said, name.keys).filter(range => {
      not name.needs_capital or is_capitalized(text, said[range.start])
    })
  })
}

// Returns the ranges of `said` that name the source, in order. Those that touch are joined.
pub fn mentions(text: Str, said: [Word], names: [Name]) -> List<Span> {
  spans.merged(matches(text, said, names))
}

// Particles that aren't listed, such as "e" and "van", are no longer than this.
const longest_little_word = 3

// A number isn't one, since "Marta 2" may be another Marta.
fn is_little_word_of(names: [Name], key: Str) -> Bool {
  is_short = key.size <= longest_little_word and key.bytes.all(byte => byte.is_letter())
  (is_short or particles_and_titles.has(key)) and names.any(name => name.keys.has(key))
}

// Returns the bearing of the closest of the names that `said` has. It's none unless `said` has
// some, and nothing else but little words and titles from the same mark.
pub fn bearing_of(text: Str, said: [Word], names: [Name]) -> Bearing? {
  named = mentions(text, said, names)
  are_all_names = not named.is_empty() and spans.around(named, said.size).all(rest => {
    said[rest.start..rest.end].all(word => is_little_word_of(names, word.key))
  })

  if not are_all_names { return none }
  Bearing.all.first_where(bearing => {
    not matches(text, said, names.filter(name => name.bearing == bearing)).is_empty()
  })
}

// Returns the spoken words of `text`. None runs across one of `fences`, which are in order.
fn fenced_words(text: Str, fences: [Size]) -> List<Word> {
  between = spans.around(fences.map(at => Span { start: at, end: at }), text.size)
  asides.leave_out(text, between.flat_map(span => words.split_within(text, span)))
}

// Returns the bytes that name the source, in order. Only a space joins one name to the next.
fn naming_bytes(text: Str, fences: [Size], names: [Name]) -> List<Span> {
  said = fenced_words(text, fences)
  parts = matches(text, said, names).flat_map(range => {
    said[range.start..range.end]
      .chunks_by(word => fences.partition_point(at => at <= word.span.start))
      .map(part => words.extent(part))
  })

  var found = List<Span>()
  for span in parts.sorted_by(each => each.start) {
    if edit found.last() is some(last)
        and (span.start <= last.end or text[last.end..span.start] == " ") {
      last.end = max(last.end, span.end)
    } else {
      found.push(span)
    }
  }

  found
}

spec fn between(text: [u8], start: Int, end: Int) -> [u8] { text.slice(start, end) else [] }

// The text up to `end`, with "[nome]" in place of each of `parts`.
spec fn masked(text: [u8], parts: [Span], end: Int) -> [u8] {
  last = parts.last() else return between(text, 0, end)
  masked(text, parts[..parts.size - 1], last.start) + "[nome]".bytes + between(text, last.end, end)
}

// `shown` is `text`, apart from any parts that "[nome]" stands for.
pub spec fn is_masked(shown: [u8], text: [u8]) -> Bool {
  any parts: [Span] { shown == masked(text, parts, text.size) }
}

// `parts` are in order.
fn mask(text: Str, parts: [Span]) -> Text {
  claim result.bytes == masked(text, parts, text.size)

  var shown = "", copied = 0
  for index, part in parts {
    invariant every end: Int {
      masked(text, parts[..index], end) == shown.bytes + between(text, copied, end)
    }

    shown.add("{text[copied..part.start]}[nome]")
    copied = part.end
  }

  shown + text[copied..]
}

pub fn hide_in(text: Str, names: [Name]) -> Text {
  claim is_masked(result, text)

  mask(text, naming_bytes(text, fences: [], names))
}

// A piece of a text. `fences` has some of its bytes, in order, at which any word ends. A name that
// runs across one is hidden in two parts, so what's between them stays.
pub data Piece { text: Text, fences: List<Size> = [] }

// Returns where the fences are once the pieces have been joined by spaces.
fn joined_fences(pieces: [Piece]) -> List<Size> {
  var fences = List<Size>(), start = 0
  for piece in pieces {
    for at in piece.fences { fences.push(start + at) }
    start += piece.text.size + 1
  }

  fences
}

// Hides the names in the pieces of one text. A name may run from one piece into the next.
pub fn hide(pieces: [Piece], names: [Name]) -> List<Text> {
  claim result.size == pieces.size

  text = pieces.map(piece => piece.text).join(" ")
  named = naming_bytes(text, joined_fences(pieces), names)
  var hidden = List<Text>(), start = 0
  for piece in pieces {
    end = start + piece.text.size
    var parts = List<Span>()
    for name in named[named.partition_point(each => each.end <= start)..] {
      if name.start >= end { break }
      part =
        Span { start: max(name.start, start), end: min(name.end, end) }.trimmed(text) else continue
      parts.push(Span { start: part.start - start, end: part.end - start })
    }

    hidden.push(mask(piece.text, parts))
    start = end + 1
  }

  hidden
}
