// One source's notes, with the final terms of every stretch.
import ./interview { Signal }
import ./layout { Layout }
import ./marks { Mark }
import ./spans { Span }
import ./terms { Ruling, Stretch }
import ./warnings { Warning }
import ./words { Word }

pub type Notes {
  pub readonly text: Text,
  pub readonly layout: Layout,
  pub readonly rulings: List<Ruling>,     // in the order in which they were agreed
  pub readonly stretches: List<Stretch>,  // all of the text, apart from the marks
  pub readonly warnings: List<Warning>,
}
  claim every stretch in @stretches {
    every at in stretch.span.start..stretch.span.end {
      terms.standing_at(@rulings, at) == stretch.standing
    }
  }

fn signals_of(mark: Mark) -> List<Signal> {
  at = mark.span.start
  match mark.meaning {
    // The opening goes first, so that [on, sem nome] isn't taken for the end of a forgotten [off].
    :changes(changes) => changes.sorted_by(change => not change.applies).map(change => {
      Signal {
        at,
        restriction: change.restriction,
        action: if change.applies { :opens } else { :closes },
      }
    })
    :unknown => []
  }
}

pub fn Notes.new(text: Str) -> Notes {
  found = marks.find(text)
  prose = spans.around(found.map(mark => mark.span), text.size)
  said = prose.flat_map(span => words.split_within(text, span))
  body = Span { start: said.first()?.span.start else text.size, end: text.size }
  signals = found.flat_map(signals_of)

  var rulings = List<Ruling>(), noticed = List<Warning>()
  for index in 0..signals.size {
    if interview.ruling(signals, index, body) is some(ruling) { rulings.push(ruling) }
    if interview.warning(signals, index, body) is some(warning) { noticed.push(warning) }
  }

  stretches = terms.divide(prose, rulings)
  Notes { text, layout: Layout(text), rulings, stretches, warnings: noticed }
}
