// Writes "[nome]" in place of the names that a text mustn't give.
import ./asides
import ./names { Name }
import ./spans { Span }
import ./words { Word }

// Returns the spoken words of `text`. None runs across one of `fences`, which are in order.
fn fenced_words(text: Str, fences: [Size]) -> List<Word> {
  between = spans.around(fences.map(at => Span { start: at, end: at }), text.size)
  asides.leave_out(text, between.flat_map(span => words.split_within(text, span)))
}

// Returns the bytes that name the source, in order. Only a space joins one name to the next.
fn naming_bytes(text: Str, fences: [Size], protected: [Name]) -> List<Span> {
  said = fenced_words(text, fences)
  parts = names.matches(text, said, protected).flat_map(range => {
    said[range.start..range.end]
      .chunks_by(word => fences.partition_point(at => at <= word.span.start))
      .map(part => words.extent(part))
  })

  var found = List<Span>()
  for span in parts.sorted_by(each => each.start) {
    if edit found.last() is some(last)
        and (span.start <= last.end or text[last.end..span.start] == " ") {
      last.end = max(last.end, span.end)
    } else {
      found.push(span)
    }
  }

  found
}

spec fn between(text: [u8], start: Int, end: Int) -> [u8] { text.slice(start, end) else [] }

// The text up to `end`, with "[nome]" in place of each of `parts`.
spec fn masked(text: [u8], parts: [Span], end: Int) -> [u8] {
  last = parts.last() else return between(text, 0, end)
  masked(text, parts[..parts.size - 1], last.start) + "[nome]".bytes + between(text, last.end, end)
}

// `shown` is `text`, apart from any parts that "[nome]" stands for.
pub spec fn is_masked(shown: [u8], text: [u8]) -> Bool {
  any parts: [Span] { shown == masked(text, parts, text.size) }
}

// `parts` are in order.
fn mask(text: Str, parts: [Span]) -> Text {
  claim result.bytes == masked(text, parts, text.size)

  var shown = "", copied = 0
  for index, part in parts {
    invariant every end: Int {
      masked(text, parts[..index], end) == shown.bytes + between(text, copied, end)
    }

    shown.add("{text[copied..part.start]}[nome]")
    copied = part.end
  }

  shown + text[copied..]
}

pub fn hide_in(text: Str, protected: [Name]) -> Text {
  claim is_masked(result, text)

  mask(text, naming_bytes(text, fences: [], protected))
}

// A piece of a text. `fences` has some of its bytes, in order, at which any word ends. A name that
// runs across one is hidden in two parts, so what's between them stays.
pub data Piece { text: Text, fences: List<Size> = [] }

// Returns where the fences are once the pieces have been joined by spaces.
fn joined_fences(pieces: [Piece]) -> List<Size> {
  var fences = List<Size>(), start = 0
  for piece in pieces {
    for at in piece.fences { fences.push(start + at) }
    start += piece.text.size + 1
  }

  fences
}

// Hides the names in the pieces of one text. A name may run from one piece into the next.
pub fn hide(pieces: [Piece], protected: [Name]) -> List<Text> {
  claim result.size == pieces.size

  text = pieces.map(piece => piece.text).join(" ")
  named = naming_bytes(text, joined_fences(pieces), protected)
  var hidden = List<Text>(), start = 0
  for piece in pieces {
    end = start + piece.text.size
    var parts = List<Span>()
    for name in named[named.partition_point(each => each.end <= start)..] {
      if name.start >= end { break }
      part =
        Span { start: max(name.start, start), end: min(name.end, end) }.trimmed(text) else continue
      parts.push(Span { start: part.start - start, end: part.end - start })
    }

    hidden.push(mask(piece.text, parts))
    start = end + 1
  }

  hidden
}
