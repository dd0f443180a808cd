// Tells the reporter where an agreement does more or less than it seems to. Nothing here changes
// the terms.
part of agreements

fn Placed.restriction_problem(self) -> Problem? {
  match @place.to_restrict {
    :certain(_) => none
    :ambiguous(_) => :ambiguous_restriction
    :unknown => :unplaced_restriction
  }
}

fn Placed.release_problem(self) -> Problem? {
  match @place.to_release {
    :certain(span) => if span.start >= @agreement.at { :release_above_passage } else { none }
    :ambiguous => :ambiguous_release
    :unknown => :unplaced_release
    :inside_number => :release_inside_number
  }
}

// Returns why a release has nothing of its maker's to free, if that's so.
fn Placed.speaker_problem(self, transcript: Transcript) -> Problem? {
  if @agreement.wording.changes.all(change => change.applies) { return none }
  if @agreement.by is none and transcript.cast.has_several_sources() { return :release_by_nobody }
  :certain(span) = @place.to_release else return none
  at = @agreement.at
  if span.start >= at or @scope.to_release.any(part => part.start < at) { return none }
  :release_of_other_speaker
}

// Returns what's unclear in its date, its terms, its passage or its maker.
fn Placed.problems_as_written(self, transcript: Transcript) -> List<Problem> {
  var found = List<Problem>()
  if @agreement.date is none { found.push(:undated) }
  if @agreement.wording.is_hedged { found.push(:hedged_agreement) }
  for change in @agreement.wording.changes {
    problem = if change.applies { @restriction_problem() } else { @release_problem() }
    found.push(problem else continue)
  }

  if @speaker_problem(transcript) is some(problem) { found.push(problem) }
  found
}

// Returns true if the answer has words above the mark that its release doesn't reach.
fn Placed.leaves_out_words(self, transcript: Transcript) -> Bool {
  (:certain(whole), :certain(part)) = (@place.to_restrict, @place.to_release) else return false
  part != whole and transcript.words.any(word => {
    whole.contains(word.span) and not part.contains(word.span) and word.span.start < @agreement.at
  })
}

// Returns what may surprise the reporter in what it released. It made the rulings in `made`, and
// the agreements before it made those in `earlier`.
fn Placed.problems_in_effect(
  self,
  made: [Ruling],
  earlier: [Ruling],
  requests: [Ruling],
  size: Size,
  transcript: Transcript,
) -> List<Problem> {
  var found = List<Problem>()
  releases = made.filter(ruling => not ruling.applies)
  if not releases.is_empty() and @leaves_out_words(transcript) { found.push(:partial_release) }
  if releases.any(release => earlier.any(ruling => undoes_later_mark(release, ruling))) {
    found.push(:dates_out_of_order)
  }

  changes = @agreement.wording.changes
  if changes.any(change => @agreement.is_overruled(change, @place, @scope, requests, size)) {
    found.push(:undoes_mark_below)
  }

  found
}

// `settled` is what `settle` gave for the same agreements, requests and size.
pub fn find_warnings(
  agreed: [Placed],
  requests: [Ruling],
  size: Size,
  settled: [Ruling],
  transcript: Transcript,
) -> List<Warning> {
  var found = List<Warning>(), start = 0
  for placed in agreed {
    at = placed.agreement.at
    end = start + settled[start..].partition_point(ruling => ruling.mark_at == at)
    problems = placed.problems_as_written(transcript)
      + placed.problems_in_effect(settled[start..end], settled[..start], requests, size, transcript)
    for problem in problems { found.push(Warning { at, problem }) }
    start = end
  }

  found
}
