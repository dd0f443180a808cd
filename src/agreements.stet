// Later changes of terms, which are written [depois DATE TERMS: PASSAGE]. In a transcript, "por
// NAME" may follow the terms.
part agreement_warnings

import time { Date }
import ./layout { Layout }
import ./passages { Location, Passage, Place }
import ./scopes { Scope }
import ./spans { Span }
import ./terms { Restriction, Ruling }
import ./transcript { Transcript }
import ./warnings { Problem, Warning }
import ./wording { Change, Wording }
import ./words

// `by` is the name of whoever made it, as it was written.
pub data Agreement { at: Size, date: Date?, wording: Wording, by: Text?, passage: Passage }

const digits = ascii_set("0123456789")

// Reads 2027-01-06 or 6/1/2027.
fn parse_date(text: Str) -> Date? {
  [day, month, year] = text.split('/').list() else return Date.parse(text)
  if year.size != 4 { return none }
  Date.of(try year.to_int(), try month.to_int(), try day.to_int())
}

// What comes before the colon. `date` is empty if none was written.
data Preamble { date: Text, terms: Text, by: Text? }

fn split_preamble(preamble: Str) -> Preamble? {
  var fields = preamble.words().list()
  if fields.size < 2 or fields.remove(0).lower_ascii() is not "depois" | "later" { return none }

  date = if fields[0][0].is_digit() { fields.remove(0).trim_suffix(",") } else { "" }
  rest = fields.join(" ")
  link = words.split(rest).first_where(word => word.key is "por" | "by")
    else return Preamble { date, terms: rest, by: none }
  Preamble { date, terms: rest[..link.span.start], by: rest[link.span.end..] }
}

// Returns true if `text` starts as an agreement does.
pub fn is_begun(text: Str, is_transcript: Bool) -> Bool {
  (before, after) = text.cut(':')
  preamble = split_preamble(before) else return false

  // Any words may follow "later on by", and a colon on another line is likely to be a label's.
  wording.parse(preamble.terms) is not none
    and (preamble.by is none
      or (is_transcript and after is not none and Layout(before).line_starts.size == 1))
}

// A bad date is dropped, and a restriction mustn't go with it, as in "depois 6/1/2027,off sem
// nome".
fn Preamble.has_restriction_in_date(self) -> Bool {
  keys = @date.split_in(digits).list().flat_map(part => words.keys(part))
  wording.suggests_restriction(keys) or keys.has("not")
}

// Reads the content of the mark at `at`. A date after `today` must be a slip, and counts as none.
pub fn parse(content: Str, at: Size, today: Date) -> Agreement? {
  (before, some(passage)) = content.cut(':') else return none
  preamble = try split_preamble(before)

  // A slash before the terms might reverse them, as in [/off], or just set them apart.
  if preamble.has_restriction_in_date() or preamble.terms.starts_with("/") { return none }
  stated = try wording.parse(preamble.terms)
  written = parse_date(preamble.date)
  is_queried = passages.is_queried(passage) or (preamble.by is some(name) and name.has('?'))
  Agreement {
    at,
    date: if written is some(date) and date <= today { date } else { none },
    wording: Wording { ..stated, is_hedged: stated.is_hedged or is_queried },
    by: preamble.by,
    passage: try passages.parse(passage),
  }
}

// Returns the bytes for which one of an agreement's changes holds, whoever spoke, in notes of
// `size` bytes.
fn Agreement.reach(self, change: Change, place: Place, size: Size) -> List<Span> {
  if change.applies {
    return match place.to_restrict {
      :certain(span) => [span]
      :ambiguous(candidates) => candidates
      :unknown => [Span { start: 0, end: size }]
    }
  }

  // What's written below a release may have been said after it.
  :certain(span) = place.to_release else return []
  if @date is none or @wording.is_hedged or span.start >= @at { return [] }
  [Span { start: span.start, end: min(span.end, @at) }]
}

spec fn might_mean(location: Location, at: Int) -> Bool {
  match location {
    :certain(span) => span.start <= at < span.end
    :ambiguous(candidates) => any span in candidates { span.start <= at < span.end }
    :unknown => true
  }
}

spec fn covers(rulings: [Ruling], at: Int) -> Bool {
  any ruling in rulings { ruling.span.start <= at < ruling.span.end }
}

fn Agreement.rulings(self, change: Change, place: Place, scope: Scope, size: Size) -> List<Ruling> {
  claim every ruling in result {
    ruling.restriction == change.restriction and ruling.applies == change.applies
  }

  // Within its scope, a restriction covers all that it might mean, and no more.
  claim if change.applies {
    every at in 0..size {
      covers(result, at)
        == (might_mean(place.to_restrict, at) and spans.cover(scope.of(change), at))
    }
  }

  // A release covers the part of its passage that's above it, and nothing if it's at all unclear.
  spec is_clear = @date is not none and not @wording.is_hedged
  claim if not change.applies {
    every at in 0..size {
      covers(result, at)
        == (is_clear
          and place.to_release is :certain(span)
          and span.start <= at < span.end
          and at < @at
          and spans.cover(scope.of(change), at))
    }
  }

  @reach(change, place, size).flat_map(span => spans.within(scope.of(change), span)).map(span => {
    Ruling { span, restriction: change.restriction, applies: change.applies, mark_at: @at }
  })
}

// One of `requests` restricts some of these bytes, and is written below the agreement. A request is
// the ruling of an interview mark, a comment or a wording, which has no date.
pub spec fn Agreement.is_above_request(
  self,
  restriction: Restriction,
  start: Int,
  end: Int,
  requests: [Ruling],
) -> Bool {
  any request in requests {
    request.applies
      and request.restriction == restriction
      and request.mark_at > @at
      and request.span.start < end
      and start < request.span.end
  }
}

// So it does for some of `passage` that's above the agreement, and in its scope.
spec fn Agreement.would_undo(
  self,
  restriction: Restriction,
  passage: Span,
  scope: Scope,
  requests: [Ruling],
) -> Bool {
  any part in scope.to_release {
    start = max(part.start, passage.start)
    end = min(part.end, min(passage.end, @at))
    start < end and @is_above_request(restriction, start, end, requests)
  }
}

// Within its scope, a restriction covers all that it might mean. A release covers the part of its
// passage that's above it, and nothing if it's at all unclear or would undo a request below it.
spec fn Agreement.reaches(
  self,
  change: Change,
  place: Place,
  scope: Scope,
  requests: [Ruling],
  at: Int,
) -> Bool {
  if not spans.cover(scope.of(change), at) { return false }
  if change.applies { return might_mean(place.to_restrict, at) }
  @date is not none
    and not @wording.is_hedged
    and place.to_release is :certain(span)
    and span.start <= at < min(span.end, @at)
    and not @would_undo(change.restriction, span, scope, requests)
}

// Whether the agreement imposes a restriction on this byte or lifts it. It's none if it does
// neither.
pub spec fn Agreement.verdict(
  self,
  place: Place,
  scope: Scope,
  requests: [Ruling],
  restriction: Restriction,
  at: Int,
) -> Bool? {
  @wording.changes.last_where(
    change => change.restriction == restriction and @reaches(change, place, scope, requests, at)
  )?.applies
}

// Returns true if the change is a release that would undo one of `requests` that's written below
// it.
fn Agreement.is_overruled(
  self,
  change: Change,
  place: Place,
  scope: Scope,
  requests: [Ruling],
  size: Size,
) -> Bool {
  claim result
    == (not change.applies
      and @date is not none
      and not @wording.is_hedged
      and place.to_release is :certain(span)
      and @would_undo(change.restriction, span, scope, requests))

  not change.applies and @rulings(change, place, scope, size)
    .any(release => { requests.any(request => undoes_later_mark(release, request)) })
}

fn Agreement.all_rulings(
  self,
  place: Place,
  scope: Scope,
  requests: [Ruling],
  size: Size,
) -> List<Ruling> {
  claim every restriction: Restriction {
    every at in 0..size {
      terms.verdict(result, restriction, at) == @verdict(place, scope, requests, restriction, at)
    }
  }

  var made = List<Ruling>()
  for index, change in @wording.changes {
    invariant every restriction: Restriction {
      every at in 0..size {
        terms.verdict(made, restriction, at)
          == @wording.changes[..index].last_where(
            done => done.restriction == restriction and @reaches(done, place, scope, requests, at)
          )?.applies
      }
    }

    if @is_overruled(change, place, scope, requests, size) { continue }
    more = @rulings(change, place, scope, size)

    made.append(more)
  }

  made
}

// An agreement with no date can only restrict, so the protective reading is that it came last.
fn Agreement.rank(self) -> Int {
  if @date is some(date) { date.day_number() } else { Int.max_value() }
}

// Dates decide which agreement is later, with undated ones last, and then the order of the notes.
pub spec fn Agreement.is_after(self, other: Agreement) -> Bool {
  match (@date, other.date) {
    (some(date), some(other_date)) if date.day_number() != other_date.day_number() =>
      date.day_number() > other_date.day_number()
    (none, some(_)) => true
    (some(_), none) => false
    else => @at > other.at
  }
}

fn in_agreed_order(agreements: [Agreement]) -> List<Agreement> {
  claim is_permutation(result, agreements)
  claim every late in 0..result.size {
    every early in 0..late { not result[early].is_after(result[late]) }
  }

  agreements.sorted_by(agreement => (agreement.rank(), agreement.at))
}

// A release that undoes a restriction written below it may not be the source's last word.
fn undoes_later_mark(release: Ruling, earlier: Ruling) -> Bool {
  not release.applies
    and earlier.applies
    and earlier.restriction == release.restriction
    and earlier.mark_at > release.mark_at
    and earlier.span.overlaps(release.span)
}

// An agreement, where its passage was found, and how far into that it may reach.
pub data Placed { agreement: Agreement, place: Place, scope: Scope }

// Its scope frees nothing that its maker can't.
pub spec fn Placed.keeps_to_its_maker(self, transcript: Transcript) -> Bool {
  every at: Size {
    if spans.cover(@scope.to_release, at) { scopes.may_free(transcript, @scope.maker, at) }
  }
}

// Finds each agreement's passage. The result is in the agreed order.
pub fn place_all(
  agreements: [Agreement],
  text: Str,
  layout: Layout,
  transcript: Transcript,
) -> List<Placed> {
  claim is_in_agreed_order(result)
  claim every placed in result { placed.keeps_to_its_maker(transcript) }
  claim every agreement in agreements {
    any placed in result { placed.agreement == agreement }
  }

  claim every placed in result {
    agreements.has(placed.agreement)
      and placed.place == placed.agreement.passage.locate(text, layout, transcript)
      and placed.scope
        == Scope(placed.agreement.by, placed.agreement.passage, placed.place, transcript, text.size)
  }

  in_agreed_order(agreements).map(agreement => {
    place = agreement.passage.locate(text, layout, transcript)
    Placed {
      agreement,
      place,
      scope: Scope(agreement.by, agreement.passage, place, transcript, text.size),
    }
  })
}

pub spec fn is_in_agreed_order(agreed: [Placed]) -> Bool {
  every late in 0..agreed.size {
    every early in 0..late { not agreed[early].agreement.is_after(agreed[late].agreement) }
  }
}

// The verdict of the last agreement that has one.
pub spec fn last_verdict(
  agreed: [Placed],
  requests: [Ruling],
  restriction: Restriction,
  at: Int,
) -> Bool? {
  last = agreed.last() else return none
  last.agreement.verdict(last.place, last.scope, requests, restriction, at)
    else last_verdict(agreed[..agreed.size - 1], requests, restriction, at)
}

pub proof fn last_verdict_is_last(
  agreed: [Placed],
  requests: [Ruling],
  restriction: Restriction,
  at: Int,
) {
  spec last = agreed.last_where(
    placed => placed.agreement.verdict(placed.place, placed.scope, requests, restriction, at)
      is not none
  )
  claim last_verdict(agreed, requests, restriction, at)
    == if last is some(placed) {
      placed.agreement.verdict(placed.place, placed.scope, requests, restriction, at)
    } else {
      none
    }
}

// Returns what the agreements ruled, earliest first, in notes of `size` bytes. `requests` has
// what the interview asked for, which only a release below it can undo.
pub fn settle(agreed: [Placed], requests: [Ruling], size: Size) -> List<Ruling> {
  claim every restriction: Restriction {
    every at in 0..size {
      terms.verdict(result, restriction, at) == last_verdict(agreed, requests, restriction, at)
    }
  }

  var rulings = List<Ruling>()
  for placed in agreed {
    made = placed.agreement.all_rulings(placed.place, placed.scope, requests, size)
    proof terms.later_verdict_wins(rulings, made)
    rulings.append(made)
  }

  rulings
}
