// Compares agreements by `resposta` with a plain model, on generated questions and answers.
import ./helpers { notes_of }
import ./terms { Restriction }

// With so few words, a quotation often fits twice.
type Token = b | c | d
type Separator = space | line_break | blank_line | question | answer
data Piece { separator: Separator, token: Token }
type Pieces = List<Piece> where 1 <= it.size <= 8
type Position = Int where 0 <= it <= 7
type Request = restrict | release

data Spoken { token: Token, turn: Int, paragraph: Int, is_answer: Bool }

// The ways in which editors end a line, and leave one looking blank.
const line_ends: List<Text> = [
  "\n",
  "\r\n",
  "\r",
  "\r\r\n",
  "\u{b}",
  "\u{85}",
  "\u{2028}",
  "\u{2029}",
]

const blanks: List<Text> = ["", " ", "\u{a0}", "\u{200b}", "\t\u{feff} "]
data Style { line_end: u8, blank: u8 }

fn written(piece: Piece, style: Style) -> Text {
  line_end = line_ends[style.line_end % line_ends.size]
  separator: Text = match piece.separator {
    :space => " "
    :line_break => line_end
    :blank_line => "{line_end}{blanks[style.blank % blanks.size]}{line_end}"
    :question => "{line_end}P: "
    :answer => "{line_end}R: "
  }

  "{separator}{piece.token.name}"
}

fn spoken(pieces: [Piece]) -> List<Spoken> {
  var said = List<Spoken>(), turn = 0, paragraph = 0, is_answer = true
  for piece in pieces {
    if piece.separator is :blank_line { paragraph += 1 }
    if piece.separator is :question | :answer {
      turn += 1
      is_answer = piece.separator is :answer
    }

    said.push(Spoken { token: piece.token, turn, paragraph, is_answer })
  }

  said
}

// Returns the first and last word of each place that has the quotation, unless it's in a question.
fn fits(said: [Spoken], quote: [Token]) -> List<(Spoken, Spoken)> {
  var found = List<(Spoken, Spoken)>()
  for end in quote.size..=said.size {
    part = said[end - quote.size..end]
    first = part[0]
    last = part[part.size - 1]
    if part.map(word => word.token) == quote and (first.is_answer or first.turn != last.turn) {
      found.push((first, last))
    }
  }

  found
}

fn Spoken.is_beside(self, other: Spoken) -> Bool {
  @turn == other.turn and @paragraph == other.paragraph
}

fn is_released(word: Spoken, places: [(Spoken, Spoken)]) -> Bool {
  not places.is_empty()
    and places.all(((first, last)) => word.is_beside(first) and word.is_beside(last))
}

fn is_withdrawn(word: Spoken, places: [(Spoken, Spoken)]) -> Bool {
  places.is_empty()
    or places.any(((first, last)) => word.turn == first.turn or first.turn != last.turn)
}

test "a release covers just the quoted paragraph, and a restriction the whole answer" (
  pieces: Pieces,
  first: Position,
  is_two_words: Bool,
  words_below_mark: Position,
  style: Style,
) {
  said = spoken(pieces)
  quote =
    said[first % said.size..].first_items(if is_two_words { 2 } else { 1 }).map(word => word.token)
  places = fits(said, quote)
  mark_index = said.size - words_below_mark % said.size

  record = each(Request.all)
  name = each(Request.all)
  var text = "R:"
  if record is :release { text.add(" [off]") }
  if name is :release { text.add(" [sem nome]") }
  text.add(pieces[..mark_index].map(piece => written(piece, style)).join(""))
  text.add(" [depois 2027-01-07 {if record is :release { "on" } else { "off" }},")
  text.add(" {if name is :release { "com nome" } else { "sem nome" }}:")
  text.add(" resposta \"{quote.map(token => token.name).join(" ")}\"]")
  text.add(pieces[mark_index..].map(piece => written(piece, style)).join(""))

  notes = notes_of(text)
  for index, word in said {
    standing = notes.standing_of(notes.transcript.words[index])
    for (restriction, request) in [(Restriction.off_record, record), (Restriction.unnamed, name)] {
      expect standing.has(restriction) == match request {
        :release => not (index < mark_index and is_released(word, places))
        :restrict => is_withdrawn(word, places)
      }
    }
  }
}
