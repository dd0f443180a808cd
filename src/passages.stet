// How a later agreement names a passage, and where that passage is in the notes.
import ./asides
import ./layout { Layout }
import ./spans { Span }
import ./transcript { Transcript }
import ./wording
import ./words

// The lists hold the keys of the words that were quoted.
pub type Passage =
  | quoted(List<Text>)                          // "these words"
  | range(first: List<Text>, last: List<Text>)  // "these" até "those"
  | answer(List<Text>)                          // resposta "with these words"
  | everything                                  // tudo

// `ambiguous` has spans that cover every passage that might be meant.
pub type Location = certain(Span) | ambiguous(List<Span>) | unknown

// The one passage that a release may free, or else why there's none.
pub type Releasable = certain(Span) | ambiguous | unknown | inside_number

// The same words may name less for a release than for a restriction.
pub data Place { to_restrict: Location, to_release: Releasable }

// The parts at odd indexes are those inside quotation marks.
fn split_at_quotes(text: Str) -> List<Text> {
  text.replace("“", "\"").replace("”", "\"").split('"').map(part => "{part}")
}

// Returns true if there's a question mark that isn't part of the quoted words.
pub fn is_queried(text: Str) -> Bool {
  split_at_quotes(text).chunks(2).any(pair => pair[0].has('?'))
}

pub fn parse(text: Str) -> Passage? {
  parts = split_at_quotes(text)
  lead = words.keys(parts[0]).join(" ")
  if parts.size == 1 {
    // After a symbol, as in 'tudo', it may be a word that's being quoted.
    is_bare = text.trim().lower_ascii().starts_with(lead)
    return if is_bare and lead is "tudo" | "everything" { :everything } else { none }
  }

  if parts.size % 2 == 0 or not words.keys(parts[parts.size - 1]).is_empty() { return none }

  // The quoted words may have quotation marks of their own.
  inside = parts[1..parts.size - 1].map(part => asides.spoken_words(part).map(word => word.key))
  if inside[1..].chunks(2).any(pair => wording.suggests_restriction(pair[0])) { return none }
  match lead {
    "" | "de" | "from" if inside is [first, link, last] and link.join(" ") is "ate" | "to" =>
      :range(first, last)
    "" => :quoted(inside.flatten())
    "resposta" | "answer" => :answer(inside.flatten())
    else => none
  }
}

// Punctuation that touches the end of a passage, such as its full stop, belongs to it.
fn with_closing_punctuation(text: Str, span: Span) -> Span {
  var end = span.end
  for c in text[end..].chars {
    if c is not '.' | ',' | ';' | ':' | '!' | '?' | '…' | '%' | ')' | '"' | '”' { break }
    end += c.utf8_size()
  }

  Span { ..span, end }
}

fn find_quote(text: Str, transcript: Transcript, quote: [Text]) -> List<Span> {
  words.occurrences(transcript.words, quote).map(found => {
    with_closing_punctuation(text, words.extent(transcript.words[found.start..found.end]))
  })
}

fn among(take candidates: List<Span>) -> Location {
  match candidates {
    [] => :unknown
    [only] => :certain(only)
    else => :ambiguous(candidates)
  }
}

// The two ends may overlap, as in "o preço dobrou" até "dobrou em um ano", or one may lie inside
// the other.
fn might_be_ends(first: Span, last: Span) -> Bool { first != last and first.start < last.end }

fn locate_range(firsts: [Span], lasts: [Span]) -> Location {
  first = firsts.first() else return :unknown
  last = lasts.last() else return :unknown
  if last.start < first.end { return :unknown }

  widest = Span { start: first.start, end: last.end }
  is_only_reading = firsts.count(other => might_be_ends(other, last)) == 1
    and lasts.count(other => might_be_ends(first, other)) == 1
  if is_only_reading { :certain(widest) } else { :ambiguous([widest]) }
}

fn Location.releasable(self) -> Releasable {
  match self {
    :certain(span) => :certain(span)
    :ambiguous(_) => :ambiguous
    :unknown => :unknown
  }
}

fn either_way(location: Location) -> Place {
  Place { to_restrict: location, to_release: location.releasable() }
}

// The byte at `at` is in the same answer as the quoted words, and in the same paragraph as all of
// them.
pub spec fn is_with_quote(at: Size, quote: Span, layout: Layout, transcript: Transcript) -> Bool {
  transcript.turn_at(quote.start) is some(turn)
    and turn.is_answer()
    and turn.span.has(at)
    and layout.is_one_paragraph(at, quote.start)
    and layout.is_one_paragraph(at, quote.end - 1)
}

spec fn is_in_answer(quote: Span, transcript: Transcript) -> Bool {
  transcript.turn_at(quote.start) is some(turn) and turn.is_answer()
}

// Some answer has the quoted words, and wherever one does, all of `span` is in that paragraph of
// it.
pub spec fn stays_with(span: Span, quotes: [Span], layout: Layout, transcript: Transcript) -> Bool {
  (any quote in quotes { is_in_answer(quote, transcript) }) and every quote in quotes {
    if is_in_answer(quote, transcript) {
      every at in span.start..span.end { is_with_quote(at, quote, layout, transcript) }
    }
  }
}

// An answer runs to the next label, so it may take in another conversation that has none. A release
// therefore stops at the paragraph that was quoted.
fn locate_answer(layout: Layout, transcript: Transcript, quotes: [Span]) -> Place {
  claim if result.to_release is :certain(span) { stays_with(span, quotes, layout, transcript) }

  var answers = List<Span>(), paragraphs = List<Span>(), may_fit_elsewhere = false
  for index, quote in quotes {
    invariant paragraphs.is_empty()
      or any done in quotes[..index] { is_in_answer(done, transcript) }
    invariant every done in quotes[..index] {
      if is_in_answer(done, transcript) {
        every at: Size {
          is_with_quote(at, done, layout, transcript) or any span in paragraphs { not span.has(at) }
        }
      }
    }

    // Where there's no label, nothing says how far the answer goes.
    turn = transcript.turn_at(quote.start) else return either_way(:unknown)
    if quote.end > turn.span.end { return either_way(:unknown) }

    // A doubtful label ends a release, but not a restriction.
    joined = transcript.joined_turns(quote.start)
    if not turn.is_answer() and not joined[0].is_answer() { continue }
    if joined[0].label.is_doubtful { answers.push(Span { start: 0, end: joined[0].span.start }) }
    answers.append(joined.map(part => part.span))
    if not turn.is_answer() {
      may_fit_elsewhere = true
      continue
    }

    // Words that cross a blank line fit two paragraphs.
    for at in [quote.start, quote.end - 1] {
      paragraphs.push(layout.paragraph_within(turn.span, at))
    }
  }

  answers.dedup()
  paragraphs.dedup()
  to_release = if may_fit_elsewhere { Releasable.ambiguous } else { among(paragraphs).releasable() }
  Place { to_restrict: among(answers), to_release }
}

// These bytes are digits, or digits joined by "." or ",".
spec fn is_number(text: [u8], number: Span) -> Bool {
  number.start < number.end <= text.size and every at in number.start..number.end {
    text[at].is_digit()
      or (text[at] is '.' | ','
        and number.start < at < number.end - 1
        and text[at - 1].is_digit()
        and text[at + 1].is_digit())
  }
}

fn is_digit_at(text: Str, at: Int) -> Bool { text.get(at) is some(byte) and byte.is_digit() }

fn is_in_number(text: Str, at: Int) -> Bool {
  is_digit_at(text, at)
    or (text.get(at) is some('.' | ',') and is_digit_at(text, at - 1) and is_digit_at(text, at + 1))
}

// "1.500" out of "1.500.000" would be a number that the source never gave.
fn splits_number(text: Str, span: Span) -> Bool {
  [span.start, span.end].any(edge => is_in_number(text, edge - 1) and is_in_number(text, edge))
}

pub fn Passage.locate(self, text: Str, layout: Layout, transcript: Transcript) -> Place {
  // A release's passage has all of a number, or none of it.
  claim if result.to_release is :certain(span) {
    every number: Span {
      if is_number(text, number) and span.overlaps(number) { span.contains(number) }
    }
  }

  // A release by `resposta` never reaches outside the paragraph that was quoted.
  claim if self is :answer(quote) and result.to_release is :certain(span) {
    stays_with(span, find_quote(text, transcript, quote), layout, transcript)
  }

  // Quoted words are a certain passage only if they're found just once.
  claim if self is :quoted(quote) and result.to_release is :certain(span) {
    find_quote(text, transcript, quote) == [span]
  }

  place = match self {
    :quoted(quote) => either_way(among(find_quote(text, transcript, quote)))
    :range(first, last) => either_way(
      locate_range(find_quote(text, transcript, first), find_quote(text, transcript, last))
    )
    :answer(quote) => locate_answer(layout, transcript, find_quote(text, transcript, quote))
    :everything => either_way(:certain(Span { start: 0, end: text.size }))
  }

  if place.to_release is :certain(span) and splits_number(text, span) {
    Place { ..place, to_release: :inside_number }
  } else {
    place
  }
}
