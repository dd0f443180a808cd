// Finds the runs of words that a draft and some notes share. Equal words are given equal numbers.

// The draft's words from `draft` on are those of the notes from `notes` on, `size` times over.
pub data Run { draft: Size, notes: Size, size: Size }

pub fn Run.swapped(self) -> Run { Run { draft: @notes, notes: @draft, size: @size } }

pub spec fn agree(draft: [Size], notes: [Size], d: Int, n: Int, size: Int) -> Bool {
  0 <= d
    and d + size <= draft.size
    and 0 <= n
    and n + size <= notes.size
    and every i in 0..size { draft[d + i] == notes[n + i] }
}

// The two texts agree all through the run, and not just before it or just after it.
spec fn is_whole_run(draft: [Size], notes: [Size], run: Run) -> Bool {
  agree(draft, notes, run.draft, run.notes, run.size)
    and (run.draft == 0 or run.notes == 0 or draft[run.draft - 1] != notes[run.notes - 1])
    and (run.draft + run.size == draft.size
      or run.notes + run.size == notes.size
      or draft[run.draft + run.size] != notes[run.notes + run.size])
}

// `part` pairs some of this run's words, just as it does.
pub spec fn Run.includes(self, part: Run) -> Bool {
  @draft <= part.draft
    and part.draft + part.size <= @draft + @size
    and part.draft - @draft == part.notes - @notes
}

// Extends a run in both directions, as far as the texts agree.
pub spec fn whole_run(draft: [Size], notes: [Size], run: Run) -> Run {
  require draft.size <= 1 << 48, notes.size <= 1 << 48
  require agree(draft, notes, run.draft, run.notes, run.size)
  decreases draft.size - run.size
  claim is_whole_run(draft, notes, result) and result.includes(run)

  (d, n, size) = (run.draft, run.notes, run.size)
  if d > 0 and n > 0 and draft[d - 1] == notes[n - 1] {
    whole_run(draft, notes, Run { draft: d - 1, notes: n - 1, size: size + 1 })
  } else if d + size < draft.size and n + size < notes.size and draft[d + size] == notes[n + size] {
    whole_run(draft, notes, Run { ..run, size: size + 1 })
  } else {
    run
  }
}

fn positions_by_word(notes: [Size]) -> Map<Size, List<Size>> {
  claim every at, word in notes { result.get(word) is some(found) and found.has(at) }

  var positions = Map<Size, List<Size>>()
  for at, word in notes { positions.get_or_insert(word, []).push(at) }
  positions
}

fn run_starting_at(draft: [Size], notes: [Size], d: Size, n: Size) -> Run? {
  require d < draft.size, n < notes.size
  claim if result is some(run) { is_whole_run(draft, notes, run) }
  claim every run: Run {
    if run.draft == d and run.notes == n and is_whole_run(draft, notes, run) { result == run }
  }

  if d > 0 and n > 0 and draft[d - 1] == notes[n - 1] { return none }
  var size = 0
  while d + size < draft.size and n + size < notes.size and draft[d + size] == notes[n + size] {
    size += 1
  }

  Run { draft: d, notes: n, size }
}

pub fn shared(draft: [Size], notes: [Size], min_size: Int) -> List<Run> {
  require min_size > 0

  // Every shared run that's long enough is found, and nothing else is.
  claim every run: Run {
    if run.size >= min_size and is_whole_run(draft, notes, run) { result.has(run) }
  }

  claim every run in result { run.size >= min_size and is_whole_run(draft, notes, run) }

  // So any words that are shared at that length lie in one of them.
  claim every part: Run {
    if part.size >= min_size and agree(draft, notes, part.draft, part.notes, part.size) {
      result.has(whole_run(draft, notes, part))
    }
  }

  positions = positions_by_word(notes)
  var found = List<Run>()
  for d, word in draft {
    starts = positions.get(word) else continue
    for index, n in starts {
      invariant every run: Run {
        is_passed = run.draft < d or (run.draft == d and starts[..index].has(run.notes))
        if run.size >= min_size and is_whole_run(draft, notes, run) and is_passed { found.has(run) }
      }

      if run_starting_at(draft, notes, d, n) is some(run) and run.size >= min_size {
        found.push(run)
      }
    }
  }

  found
}

test "each run is found once, at its full length" {
  expect shared([9, 1, 2, 3, 9], [1, 2, 3, 7, 2, 3], 2)
    == [Run { draft: 1, notes: 0, size: 3 }, Run { draft: 2, notes: 4, size: 2 }]
  expect shared([1, 2], [1, 2], 3).is_empty()
  expect shared([], [1], 1).is_empty()
}
