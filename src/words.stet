// Splits text into words that compare equal whatever their case, accents and punctuation.
import unicode
import ./spans { Span }

// `span` is in bytes of the text, and `key` is the form in which the word is compared.
pub data Word { span: Span, key: Text }

fn is_alphanumeric(c: Char) -> Bool { unicode.is_letter(c) or unicode.is_digit(c) }

// Combining accents and invisible characters, such as a soft hyphen, don't end a word.
fn continues_word(c: Char) -> Bool {
  unicode.category(c) is :nonspacing_mark or unicode.is_default_ignorable(c)
}

fn word_at(text: Str, span: Span) -> Word {
  written = span.of(text)
  if written.bytes.is_ascii() { return Word { span, key: written.lower_ascii() } }

  var key = ""
  for c in unicode.fold_full(unicode.nfkd(written)).chars {
    if is_alphanumeric(c) { key.push_char(c) }
  }

  Word { span, key }
}

pub spec fn are_in_order(words: [Word]) -> Bool {
  every late, word in words {
    word.span.start < word.span.end
      and every early in 0..late { words[early].span.end <= word.span.start }
  }
}

pub fn split_within(text: Str, span: Span) -> List<Word> {
  claim are_in_order(result)
  claim every word in result { span.contains(word.span) }

  var found = List<Word>(), word_start: Size? = none, at: Size = span.start
  for c in span.of(text).chars {
    invariant span.start <= at and at + _rest.size == span.end
    invariant if word_start is some(begun) { span.start <= begun < at }
    invariant are_in_order(found) and every word in found { word.span.end <= (word_start else at) }

    if is_alphanumeric(c) {
      word_start = word_start else at
    } else if word_start is some(start) and not continues_word(c) {
      found.push(word_at(text, Span { start, end: at }))
      word_start = none
    }

    at += c.utf8_size()
  }

  if word_start is some(start) { found.push(word_at(text, Span { start, end: span.end })) }
  found
}

pub fn split_parts(text: Str, parts: [Span]) -> List<Word> {
  proved require spans.are_in_order(parts)
  claim are_in_order(result)

  var found = List<Word>()
  for index, part in parts {
    invariant every word in found { index > 0 and word.span.end <= parts[index - 1].end }

    found.append(split_within(text, part))
  }

  found
}

pub fn split(text: Str) -> List<Word> { split_within(text, Span { start: 0, end: text.size }) }

pub fn keys(text: Str) -> List<Text> { split(text).map(word => word.key) }

pub spec fn spells(words: [Word], range: Span, phrase: [Text]) -> Bool {
  range.start < range.end <= words.size
    and range.end - range.start == phrase.size
    and every i in 0..phrase.size { words[range.start + i].key == phrase[i] }
}

// Returns each range of indexes at which `words` spell `phrase`. An empty phrase occurs nowhere.
pub fn occurrences(words: [Word], phrase: [Text]) -> List<Span> {
  claim every range in result { spells(words, range, phrase) }
  claim every range: Span {
    if spells(words, range, phrase) { result.has(range) }
  }

  var found = List<Span>()
  if phrase.is_empty() { return found }
  for end in phrase.size..words.size + 1 {
    invariant every range: Span {
      if range.end < end and spells(words, range, phrase) { found.has(range) }
    }

    start = end - phrase.size
    if every i in 0..phrase.size { words[start + i].key == phrase[i] } {
      found.push(Span { start, end })
    }
  }

  found
}

// Returns the bytes from the first of `words` to the last.
pub fn extent(words: [Word]) -> Span {
  require words.size > 0

  Span { start: words[0].span.start, end: words[words.size - 1].span.end }
}

// Returns the range of `words` that begin within `bytes`, or none if there are none.
pub fn range_in(words: [Word], bytes: Span) -> Span? {
  start = words.partition_point(word => word.span.start < bytes.start)
  end = words.partition_point(word => word.span.start < bytes.end)
  if start < end { Span { start, end } } else { none }
}

// Returns those of `words` that have any of `bytes`.
pub fn overlapping(words: [Word], bytes: Span) -> [Word] {
  proved require are_in_order(words)
  claim every word in words { result.has(word) == word.span.overlaps(bytes) }

  spans.overlapping(words, bytes, word => word.span)
}

// Returns the text between word `index` and the one before it. `words.size` gives the text's tail.
pub fn gap_before(text: Str, words: [Word], index: Size) -> Str {
  start = if index == 0 { 0 } else { words[index - 1].span.end }
  end = if index == words.size { text.size } else { words[index].span.start }
  text[start..end]
}
