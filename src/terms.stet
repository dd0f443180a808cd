// Works out the final terms of every stretch of the notes, from what was agreed and in what order.
import ./spans { Span }

// The two things that a source can ask for. They're independent, so that "don't name me" never
// releases what was off the record, and going back on the record never gives a name back.
pub type Restriction = off_record | unnamed

// What one mark settled about one restriction, for some bytes of the notes.
pub data Ruling { span: Span, restriction: Restriction, applies: Bool, mark_at: Size }

pub table Terms | title: Str            | strictness: Int {
  on_record     | "on the record"       | 0
  unnamed       | "not for attribution" | 1
  off_record    | "off the record"      | 2
}

// The ruling that has the last word on each restriction, if any does.
pub data Standing { off_record: Ruling?, unnamed: Ruling? }

pub data Stretch { span: Span, standing: Standing }

pub fn Standing.has(self, restriction: Restriction) -> Bool {
  deciding = match restriction {
    :off_record => @off_record
    :unnamed => @unnamed
  }

  deciding is some(ruling) and ruling.applies
}

pub fn Standing.terms(self) -> Terms {
  claim (result is :off_record) == (@off_record is some(ruling) and ruling.applies)
  claim (result is :on_record) == not (@has(:off_record) or @has(:unnamed))

  if @has(:off_record) { :off_record } else if @has(:unnamed) { :unnamed } else { :on_record }
}

fn last_ruling(rulings: [Ruling], restriction: Restriction, at: Int) -> Ruling? {
  rulings.last_where(ruling => ruling.restriction == restriction and ruling.span.has(at))
}

// `rulings` are in the order in which they were agreed.
pub fn standing_at(rulings: [Ruling], at: Int) -> Standing {
  claim every restriction: Restriction {
    result.has(restriction) == (verdict(rulings, restriction, at) else false)
  }

  Standing {
    off_record: last_ruling(rulings, :off_record, at),
    unnamed: last_ruling(rulings, :unnamed, at),
  }
}

// Whether the last of `rulings` to speak of a restriction at this byte imposes it. It's none if
// none does.
pub spec fn verdict(rulings: [Ruling], restriction: Restriction, at: Int) -> Bool? {
  rulings.last_where(
    ruling => ruling.restriction == restriction and ruling.span.start <= at < ruling.span.end
  )?.applies
}

pub proof fn later_verdict_wins(earlier: [Ruling], later: [Ruling]) {
  claim every restriction: Restriction {
    every at: Size {
      verdict(earlier + later, restriction, at)
        == (verdict(later, restriction, at) else verdict(earlier, restriction, at))
    }
  }
}

// Returns the first place after `from` where a ruling starts or ends, or `limit` if that's sooner.
fn next_boundary(rulings: [Ruling], from: Size, limit: Size) -> Size {
  require from < limit
  claim from < result <= limit
  claim every ruling in rulings {
    not (from < ruling.span.start < result) and not (from < ruling.span.end < result)
  }

  var boundary = limit
  for ruling in rulings {
    if from < ruling.span.start < boundary { boundary = ruling.span.start }
    if from < ruling.span.end < boundary { boundary = ruling.span.end }
  }

  boundary
}

pub spec fn spans_of(stretches: [Stretch]) -> [Span] { stretches.map(stretch => stretch.span) }

// Divides `parts` wherever their standing changes.
pub fn divide(parts: [Span], rulings: [Ruling]) -> List<Stretch> {
  claim every at: Size { spans.cover(spans_of(result), at) == spans.cover(parts, at) }
  claim if spans.are_in_order(parts) { spans.are_in_order(spans_of(result)) }
  claim every stretch in result {
    every at in stretch.span.start..stretch.span.end {
      standing_at(rulings, at) == stretch.standing
    }
  }

  var stretches = List<Stretch>()
  for index, span in parts {
    var start = span.start
    while start < span.end {
      invariant span.start <= start <= max(span.start, span.end)
      invariant every at: Size {
        spans.cover(spans_of(stretches), at)
          == (spans.cover(parts[..index], at) or span.start <= at < start)
      }

      invariant if spans.are_in_order(parts) {
        spans.are_in_order(spans_of(stretches))
          and every done in stretches { done.span.end <= start }
      }

      stretch = first_stretch(Span { start, end: span.end }, rulings)
      stretches.push(stretch)
      start = stretch.span.end
    }
  }

  stretches
}

fn first_stretch(span: Span, rulings: [Ruling]) -> Stretch {
  require span.start < span.end
  claim span.start == result.span.start and span.start < result.span.end <= span.end
  claim every at in span.start..result.span.end { standing_at(rulings, at) == result.standing }

  standing = standing_at(rulings, span.start)
  var end = next_boundary(rulings, span.start, span.end)
  while end < span.end and standing_at(rulings, end) == standing {
    end = next_boundary(rulings, end, span.end)
  }

  Stretch { span: Span { start: span.start, end }, standing }
}
