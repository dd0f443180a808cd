// The notes of one interview, with the final terms of every stretch.
part final_terms, proofs/notes

import time { Date }
import ./agreements { Agreement, Placed }
import ./comments
import ./interview { Signal }
import ./layout { Layout }
import ./marks { Mark }
import ./scopes { Scope }
import ./spans { Span }
import ./speakers { Speaker }
import ./terms { Restriction, Ruling, Standing, Stretch }
import ./transcript { Transcript, Turn }
import ./unmarked
import ./warnings { Warning }
import ./wording { Change, Wording }
import ./words { Word }

pub type Notes {
  pub readonly text: Text,
  pub readonly layout: Layout,
  pub readonly transcript: Transcript,
  pub readonly rulings: List<Ruling>,     // in the order in which they were agreed
  pub readonly stretches: List<Stretch>,  // all of the text, apart from the marks
  pub readonly warnings: List<Warning>,
  pub readonly comments: List<Span>,    // in order, and none is inside another
  pub readonly unreadable: List<Span>,  // the marks in square brackets that can't be read, in order
  grounds: Grounds,
}
  // Every mark is followed, in the order of the notes, and nothing else is.
  claim every late, mark in @grounds.marks {
    every early in 0..late { @grounds.marks[early].span.start <= mark.span.start }
  }
  claim @grounds.signals == signals_of(@grounds.marks, @layout, @transcript)
  claim are_agreements_of(@grounds.agreed, @grounds.marks)
  claim every placed in @grounds.agreed { placed.keeps_to_its_maker(@transcript) }
  claim @grounds.body == body_of(@text, @transcript)
  claim @grounds.has_its_requests(@layout, @transcript)

  // The rulings give each byte the terms that the marks do.
  claim every restriction: Restriction {
    every at in 0..@text.size {
      terms.standing_at(@rulings, at).has(restriction) == @grounds.restricts(restriction, at)
    }
  }

  // The stretches have each byte once, in order, apart from those of the reporter's notation.
  claim spans.are_in_order(terms.spans_of(@stretches))
  claim every at: Size {
    spans.cover(terms.spans_of(@stretches), at)
      == (at < @text.size and not is_in_notation(@grounds.marks, at))
  }

  claim every stretch in @stretches {
    every at in stretch.span.start..stretch.span.end {
      terms.standing_at(@rulings, at) == stretch.standing
    }
  }

// All that the rulings are made from. `body` runs from the notes' first word to their end.
type Grounds {
  marks: List<Mark>,
  signals: List<Signal>,
  at_the_time: List<Ruling>,  // what the signals restrict
  repeats: List<Ruling>,      // what the comments and wordings ask for again
  agreed: List<Placed>,
  body: Span,
}

// What has been gathered from the marks so far.
type Reader {
  layout: Layout,
  transcript: Transcript,
  has_source: Bool = false,
  signals: List<Signal> = [],
  agreements: List<Agreement> = [],
  warnings: List<Warning> = [],
}

// A doubt may be about what was just said, so it reaches back over the turn or the paragraph that
// it's in, or that it follows. In a question, it may be about the answer above.
fn doubt_start(layout: Layout, transcript: Transcript, at: Size) -> Size {
  claim result <= at

  own_start = transcript.earliest_turn_start(at)
    else layout.paragraph_starts.last_where(start => start < at)
    else at
  min(own_start, transcript.last_answer_start(at) else own_start)
}

fn Reader.doubt(self, at: Size, restriction: Restriction) -> Signal {
  Signal { at, restriction, action: :doubts(doubt_start(@layout, @transcript, at)) }
}

fn Reader.add_terms(edit self, at: Size, stated: Wording) {
  spec from = doubt_start(old @layout, old @transcript, at)
  claim @signals
    == old @signals
      + stated.changes.flat_map(change => change_signals(change, stated, at, from, old @signals))

  is_pair = stated.changes.size > 1
  for change in stated.changes {
    restriction = change.restriction
    match (change.applies, stated.is_hedged) {
      (true, false) => @signals.push(Signal { at, restriction, action: :opens })
      (false, false) => @signals.push(Signal { at, restriction, action: :closes })
      (true, true) => {
        @signals.push(@doubt(at, restriction))

        // The doubt in a pair may be about just the other term, so each protects as a firm one
        // would.
        if is_pair { @signals.push(Signal { at, restriction, action: :opens }) }
      }
      (false, true) => {
        @warnings.push(Warning { at, problem: :hedged_release })
        if is_pair or not interview.is_surely_open(@signals, restriction) {
          @signals.push(Signal { at, restriction, action: :may_close })
        }
      }
    }
  }
}

fn Reader.add(edit self, mark: Mark) {
  claim @signals == old @signals + mark_signals(mark, old @signals, @layout, @transcript)
  claim @agreements
    == if mark.meaning is :later(added) { old @agreements + [added] } else { old @agreements }

  at = mark.span.start
  match mark.meaning {
    :source(_) => {
      if @has_source and not @transcript.cast.is_transcript() {
        @warnings.push(Warning { at, problem: :second_source })
      }

      @has_source = true
    }
    :terms(stated) => @add_terms(at, stated)
    :later(agreement) => @agreements.push(agreement)
    :unmarked(restriction) => if not interview.is_surely_open(@signals, restriction) {
      @signals.push(@doubt(at, restriction))
    }
    :reporter(_) | :aside => {}
    :unreadable => @warnings.push(Warning { at, problem: :unreadable_mark })
  }
}

fn request_not_to_be_named(rulings: [Ruling]) -> Ruling? {
  rulings.first_where(ruling => ruling.applies and ruling.restriction is :unnamed)
}

fn body_of(text: Str, transcript: Transcript) -> Span {
  Span { start: transcript.words.first()?.span.start else text.size, end: text.size }
}

// A mark that can't be read might withdraw anything, and might be the source's last word.
fn unreadable_rulings(found: [Mark], size: Size) -> List<Ruling> {
  claim every restriction: Restriction {
    every at in 0..size {
      terms.verdict(result, restriction, at)
        == if has_unreadable(found) { some(true) } else { none }
    }
  }

  mark = found.last_where(each => each.meaning is :unreadable) else return []
  Restriction.all.map(restriction => {
    Ruling {
      span: Span { start: 0, end: size },
      restriction,
      applies: true,
      mark_at: mark.span.start,
    }
  })
}

// Returns the rulings in the order in which they were agreed.
fn Reader.settle(edit self, grounds: Grounds) -> List<Ruling> {
  proved require interview.are_rulings_of(grounds.at_the_time, grounds.signals, grounds.body)
  claim every restriction: Restriction {
    every at in 0..grounds.body.end {
      terms.standing_at(result, at).has(restriction) == grounds.restricts(restriction, at)
    }
  }

  Grounds { signals, at_the_time, repeats, agreed, body, .. } = grounds
  for index in 0..signals.size {
    if interview.warning(signals, index, body) is some(warning) { @warnings.push(warning) }
  }

  requests = at_the_time + repeats
  afterward = agreements.settle(agreed, requests, body.end)
  @warnings.append(agreements.find_warnings(agreed, requests, body.end, afterward, @transcript))
  proof terms.later_verdict_wins(at_the_time, afterward)
  rulings = at_the_time + afterward

  if not @has_source and request_not_to_be_named(rulings) is some(request) {
    @warnings.push(Warning { at: request.mark_at, problem: :no_name_to_hide })
  }

  overriding = unreadable_rulings(grounds.marks, body.end)
  proof terms.later_verdict_wins(rulings, overriding)
  rulings + overriding
}

// A comment or a wording asks again for the restriction that's in force where it's written, as far
// back as a doubt reaches. Even if that adds nothing, a release above its last word mustn't undo
// it.
fn repeat_by(mark: Mark, at_the_time: [Ruling], layout: Layout, transcript: Transcript) -> Ruling? {
  claim every made in at_the_time {
    if repeats(mark, made) {
      result is some(request) and covers_repeat(request, mark, made, layout, transcript)
    }
  }

  claim if result is some(request) {
    any made in at_the_time { is_repeat(request, mark, made, layout, transcript) }
  }

  :unmarked(restriction) = mark.meaning else return none
  Span { start, end } = mark.span
  in_force = at_the_time.filter(made => made.restriction == restriction and made.span.has(start))
  begun = try in_force.map(made => made.span.start).min()
  Ruling {
    span: Span { start: max(begun, doubt_start(layout, transcript, start)), end },
    restriction,
    applies: true,
    mark_at: end,
  }
}

fn Reader.read(edit self, text: Str, take in_order: List<Mark>) -> Grounds {
  require @signals.is_empty(), @agreements.is_empty()
  claim result.marks == old in_order and result.body == body_of(text, @transcript)
  claim result.signals == signals_of(result.marks, @layout, @transcript)
  claim are_agreements_of(result.agreed, result.marks)
  claim result.has_its_requests(@layout, @transcript)
  claim every placed in result.agreed { placed.keeps_to_its_maker(@transcript) }
  claim every placed in result.agreed {
    placed.place == placed.agreement.passage.locate(text, @layout, @transcript)
      and placed.scope == Scope(
        placed.agreement.by, placed.agreement.passage, placed.place, @transcript, text.size,
      )
  }

  for index, mark in in_order {
    invariant every agreement in @agreements { has_agreement(in_order, agreement) }
    invariant every done in in_order[..index] {
      if done.meaning is :later(written) { @agreements.has(written) }
    }

    @add(mark)
  }

  agreed = agreements.place_all(@agreements, text, @layout, @transcript)
  body = body_of(text, @transcript)
  at_the_time = interview.rulings(@signals, body)
  repeats = in_order.filter_map(mark => repeat_by(mark, at_the_time, @layout, @transcript))
  Grounds { marks: in_order, signals: @signals, at_the_time, repeats, agreed, body }
}

fn outside_notation(found: [Mark], size: Size) -> List<Span> {
  proved require spans.are_in_order(found.map(mark => mark.span))
  proved require every mark in found { mark.span.end <= size }
  claim spans.are_in_order(result)
  claim every at: Size {
    spans.cover(result, at) == (at < size and not is_in_notation(found, at))
  }

  notation = found.filter(mark => mark.is_notation()).map(mark => mark.span)
  spans.around(notation, size)
}

fn unknown_speakers(transcript: Transcript) -> List<Warning> {
  transcript.turns
    .filter(turn => turn.label.speaker is :unknown)
    .map(turn => Warning { at: turn.span.start, problem: :unknown_speaker })
}

pub fn Notes.new(text: Str, today: Date) -> Notes {
  claim result.text == text

  // The marks are those in brackets and the stand-ins for those without, in the order of the notes.
  spec proper = marks.find(text, result.layout, today)
  claim is_permutation(
    result.grounds.marks,
    proper + unmarked.find(text, result.layout, result.transcript, proper),
  )
  claim every placed in result.grounds.agreed {
    placed.place == placed.agreement.passage.locate(text, result.layout, result.transcript)
      and placed.scope == Scope(
        placed.agreement.by, placed.agreement.passage, placed.place, result.transcript, text.size,
      )
  }

  layout = Layout(text)
  found = marks.find(text, layout, today)
  transcript = marks.transcript_around(found, text, layout)
  missing = unmarked.find(text, layout, transcript, found)
  commented = spans.merged(comments.find(text, layout, found).comments)

  var reader = Reader { layout, transcript, warnings: unknown_speakers(transcript) }
  grounds = reader.read(text, (found + missing).sorted_by(each => each.span.start))
  rulings = reader.settle(grounds)
  stretches = terms.divide(outside_notation(found, text.size), rulings)

  Notes {
    text,
    layout: reader.layout,
    transcript: reader.transcript,
    rulings,
    stretches,
    warnings: reader.warnings.sorted_by(warning => warning.at),
    comments: commented,
    unreadable: found.filter(mark => mark.meaning is :unreadable).map(mark => mark.span),
    grounds,
  }
}

// Returns the bytes from each opening mark to its closing, for those that have one.
pub fn Notes.enclosures(self) -> List<Span> {
  marked =
    Set.of(@grounds.marks.filter(mark => mark.meaning is :terms(_)).map(mark => mark.span.start))
  @grounds.at_the_time
    .filter(ruling => marked.has(ruling.mark_at) and ruling.mark_at < ruling.span.end < @text.size)
    .map(ruling => Span { start: ruling.mark_at, end: ruling.span.end })
}

// Returns true if the word may be in a heading, a question or a comment, and so not the source's
// own.
pub fn Notes.may_be_reporters(self, word: Word) -> Bool {
  @transcript.is_above_first_label(word.span.start)
    or @transcript.may_be_in_question(word.span.start)
    or spans.any_contains(@comments, word.span)
}

// `word` is one of the transcript's, each of which lies within a single stretch.
pub fn Notes.standing_of(self, word: Word) -> Standing {
  claim if word.span.start < word.span.end {
    result == terms.standing_at(@rulings, word.span.start)
  }

  stretch = @stretches[@stretches.partition_point(each => each.span.end <= word.span.start)]
  if not stretch.span.contains(word.span) { panic("terms never change in the middle of a word") }
  stretch.standing
}
