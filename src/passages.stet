// How a later agreement names a passage, and where that passage is in the notes.
import ./spans { Span }
import ./transcript { Transcript }
import ./wording
import ./words

// The lists hold the keys of the words that were quoted.
pub type Passage =
  | quoted(List<Text>)                          // "these words"
  | range(first: List<Text>, last: List<Text>)  // "these" até "those"
  | answer(List<Text>)                          // resposta "with these words"
  | everything                                  // tudo

pub type Location =
  | certain(Span)
  | ambiguous(List<Span>)  // These cover every passage that might be meant.
  | unknown

// The parts at odd indexes are those inside quotation marks.
fn split_at_quotes(text: Str) -> List<Text> {
  text.replace("“", "\"").replace("”", "\"").split('"').map(part => "{part}")
}

// Returns true if there's a question mark that isn't part of the quoted words.
pub fn is_queried(text: Str) -> Bool {
  split_at_quotes(text).chunks(2).any(pair => pair[0].has('?'))
}

pub fn parse(text: Str) -> Passage? {
  parts = split_at_quotes(text).map(part => words.keys(part))
  lead = parts[0].join(" ")
  if parts.size == 1 {
    return if lead is "tudo" | "everything" { :everything } else { none }
  }

  if parts.size % 2 == 0 or not parts[parts.size - 1].is_empty() { return none }

  // The quoted words may have quotation marks of their own.
  inside = parts[1..parts.size - 1]
  if inside[1..].chunks(2).any(pair => wording.suggests_restriction(pair[0])) { return none }
  match lead {
    "" | "de" | "from" if inside is [first, link, last] and link.join(" ") is "ate" | "to" =>
      :range(first, last)
    "" => :quoted(inside.flatten())
    "resposta" | "answer" => :answer(inside.flatten())
    else => none
  }
}

// Punctuation that touches the end of a passage, such as its full stop, belongs to it.
fn with_closing_punctuation(text: Str, span: Span) -> Span {
  var end = span.end
  for c in text[end..].chars {
    if c is not '.' | ',' | ';' | ':' | '!' | '?' | '…' | '%' | ')' | '"' | '”' { break }
    end += c.utf8_size()
  }

  Span { ..span, end }
}

fn find_quote(text: Str, transcript: Transcript, quote: [Text]) -> List<Span> {
  words.occurrences(transcript.words, quote).map(found => {
    with_closing_punctuation(text, words.extent(transcript.words[found.start..found.end]))
  })
}

fn among(take candidates: List<Span>) -> Location {
  match candidates {
    [] => :unknown
    [only] => :certain(only)
    else => :ambiguous(candidates)
  }
}

fn locate_range(firsts: [Span], lasts: [Span]) -> Location {
  first = firsts.first() else return :unknown
  last = lasts.last() else return :unknown
  if last.start < first.end { return :unknown }

  widest = Span { start: first.start, end: last.end }
  is_only_reading = firsts.count(other => other.end <= last.start) == 1
    and lasts.count(other => first.end <= other.start) == 1
  if is_only_reading { :certain(widest) } else { :ambiguous([widest]) }
}

fn locate_answer(transcript: Transcript, quotes: [Span]) -> Location {
  var answers = List<Span>()
  for quote in quotes {
    // Where there's no label, nothing says how far the answer goes.
    turn = transcript.turn_at(quote.start) else return :unknown
    if quote.end > turn.span.end { return :unknown }
    if turn.role is :answer { answers.push(turn.span) }
  }

  answers.dedup()
  among(answers)
}

pub fn Passage.locate(self, text: Str, transcript: Transcript) -> Location {
  match self {
    :quoted(quote) => among(find_quote(text, transcript, quote))
    :range(first, last) =>
      locate_range(find_quote(text, transcript, first), find_quote(text, transcript, last))
    :answer(quote) => locate_answer(transcript, find_quote(text, transcript, quote))
    :everything => :certain(Span { start: 0, end: text.size })
  }
}
