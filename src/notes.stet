// One source's notes, with the final terms of every stretch.
import time { Date }
import ./agreements { Agreement }
import ./interview { Signal }
import ./layout { Layout }
import ./marks { Mark }
import ./names { Name }
import ./spans { Span }
import ./terms { Restriction, Ruling, Standing, Stretch }
import ./transcript { Transcript }
import ./unmarked
import ./warnings { Warning }
import ./wording { Wording }
import ./words { Word }

pub type Notes {
  pub readonly text: Text,
  pub readonly layout: Layout,
  pub readonly transcript: Transcript,
  pub readonly names: List<Name>,
  pub readonly rulings: List<Ruling>,     // in the order in which they were agreed
  pub readonly stretches: List<Stretch>,  // all of the text, apart from the marks
  pub readonly warnings: List<Warning>,
}
  claim every stretch in @stretches {
    every at in stretch.span.start..stretch.span.end {
      terms.standing_at(@rulings, at) == stretch.standing
    }
  }

// What has been gathered from the marks so far.
type Reader {
  text: Str,
  layout: Layout,
  transcript: Transcript,
  names: List<Name> = [],
  signals: List<Signal> = [],
  agreements: List<Agreement> = [],
  unreadable_at: Size? = none,
  warnings: List<Warning> = [],
}

// A doubt may be about what was just said, so it reaches back over the turn or the paragraph that
// it's in, or that it follows.
fn Reader.doubt(self, at: Size, restriction: Restriction) -> Signal {
  from = @transcript.turn_at(at)?.span.start
    else @layout.paragraph_starts.last_where(start => start < at)
    else at
  Signal { at, restriction, action: :doubts(from) }
}

fn Reader.add_terms(edit self, at: Size, stated: Wording) {
  for change in stated.changes {
    restriction = change.restriction
    match (change.applies, stated.is_hedged) {
      (true, false) => @signals.push(Signal { at, restriction, action: :opens })
      (false, false) => @signals.push(Signal { at, restriction, action: :closes })
      (true, true) => @signals.push(@doubt(at, restriction))
      (false, true) => @warnings.push(Warning { at, problem: :hedged_release })
    }

    // The doubt in a pair may be about just the other term, so each protects as a firm one would.
    if stated.is_hedged and stated.changes.size > 1 {
      @signals.push(Signal {
        at,
        restriction,
        action: if change.applies { :opens } else { :may_close },
      })
    }
  }
}

fn Reader.add(edit self, mark: Mark) {
  at = mark.span.start
  match mark.meaning {
    :source(given) => {
      if not @names.is_empty() { @warnings.push(Warning { at, problem: :second_source }) }
      @names.append(given)
    }
    :terms(stated) => @add_terms(at, stated)
    :later(agreement) => @agreements.push(agreement)
    :unmarked(restriction) => if not interview.is_surely_open(@signals, restriction) {
      @signals.push(@doubt(at, restriction))
    }
    :aside => {}
    :unreadable => {
      @unreadable_at = at
      @warnings.push(Warning { at, problem: :unreadable_mark })
    }
  }
}

fn request_not_to_be_named(rulings: [Ruling]) -> Ruling? {
  rulings.first_where(ruling => ruling.applies and ruling.restriction is :unnamed)
}

// Returns the rulings in the order in which they were agreed.
fn Reader.settle(edit self) -> List<Ruling> {
  everything = Span { start: 0, end: @text.size }
  body = Span { ..everything, start: @transcript.words.first()?.span.start else @text.size }

  var rulings = List<Ruling>()
  for index in 0..@signals.size {
    if interview.ruling(@signals, index, body) is some(ruling) { rulings.push(ruling) }
    if interview.warning(@signals, index, body) is some(warning) { @warnings.push(warning) }
  }

  agreed = agreements.place_all(@agreements, @text, @layout, @transcript)
  rulings.append(agreements.settle(agreed, @text.size, @transcript, edit @warnings))

  if @names.is_empty() and request_not_to_be_named(rulings) is some(request) {
    @warnings.push(Warning { at: request.mark_at, problem: :no_name_to_hide })
  }

  // A mark that can't be read might withdraw anything, and might be the source's last word.
  if @unreadable_at is some(mark_at) {
    for restriction in Restriction.all {
      rulings.push(Ruling { span: everything, restriction, applies: true, mark_at })
    }
  }

  rulings
}

pub fn Notes.new(text: Str, today: Date) -> Notes {
  layout = Layout(text)
  found = marks.find(text, layout, today)

  // An unreadable mark may hold the source's words, so they count as spoken.
  unspoken = found.filter(mark => mark.meaning is not :unreadable).map(mark => mark.span)
  transcript = Transcript(text, layout, spans.around(unspoken, text.size))
  missing = unmarked.find(text, layout, transcript.words, found)

  var reader = Reader { text, layout, transcript }
  for mark in (found + missing).sorted_by(each => each.span.start) { reader.add(mark) }

  rulings = reader.settle()
  notation = found.filter(mark => mark.is_notation()).map(mark => mark.span)
  stretches = terms.divide(spans.around(notation, text.size), rulings)
  Notes {
    text,
    layout: reader.layout,
    transcript: reader.transcript,
    names: reader.names,
    rulings,
    stretches,
    warnings: reader.warnings.sorted_by(warning => warning.at),
  }
}

// `word` is one of the transcript's, each of which lies within a single stretch.
pub fn Notes.standing_of(self, word: Word) -> Standing {
  claim if word.span.start < word.span.end {
    result == terms.standing_at(@rulings, word.span.start)
  }

  stretch = @stretches[@stretches.partition_point(each => each.span.end <= word.span.start)]
  if not stretch.span.contains(word.span) { panic("terms never change in the middle of a word") }
  stretch.standing
}
