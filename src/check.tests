// Compares what `check` finds with a plain model, on generated notes that repeat themselves and
// drafts that are cut from them.
import ./drafts { Draft }
import ./findings
import ./helpers { notes_of }

// With so few words, the same ones are often said twice. "de" shows nothing by itself.
type Token = b | c | d | de
type Tokens = List<Token> where 1 <= it.size <= 5
type Position = Int where 0 <= it <= 12
type Length = Int where 1 <= it <= 7
type RunSize = Int where 1 <= it <= 4
type NearLimit = Int where 28 <= it <= 32

table Given | opening: Str | closing: Str | strictness: Int {
  freely    | ""           | ""           | 0
  unnamed   | "[sem nome]" | "[com nome]" | 1
  off       | "[off]"      | "[on]"       | 2
}

table Label | written: Str {
  same_turn | " "
  question  | "\nP: "
  answer    | "\nR: "
  comment   | " ("
}

type Content = fresh(Tokens) | repeated(Position, Length)
data Remark { label: Label, given: Given, content: Content }
type Remarks = List<Remark> where it.size <= 6

type Step =
  | copied(Position, Length)
  | quoted(Position, Length)
  | name
  | filler(NearLimit)
  | blank_line

type Steps = List<Step> where it.size <= 6

data Said { word: Text, given: Given, is_reporters: Bool }
data Written { word: Text, paragraph: Int }

data Interview { text: Text = "[fonte: Ana]\n", said: List<Said> = [], is_question: Bool = false }

data Story {
  text: Text = "",
  written: List<Written> = [],
  quotations: List<(Int, Int)> = [],
  paragraph: Int = 0,
}

// The draft's words `start..end` are the notes' words from `origin` on.
data Use { start: Int, end: Int, origin: Int, given: Given }

// `names` has the position of each word that names the source beside the use.
data Report { start: Int, end: Int, origin: Int, names: List<Int> }

fn Interview.cut(self, from: Position, length: Length) -> List<Text> {
  if @said.is_empty() { return ["b"] }
  @said[from % @said.size..].first_items(length).map(each => each.word)
}

fn Interview.add(edit self, remark: Remark) {
  spoken: List<Text> = match remark.content {
    :fresh(tokens) => tokens.map(token => "{token.name}")
    :repeated(from, length) => @cut(from, length)
  }

  Remark { label, given, .. } = remark
  if label is :question | :answer { @is_question = label is :question }
  @text.add("{label.written}{given.opening} {spoken.join(" ")}. {given.closing}")
  if label is :comment { @text.add(")") }

  is_reporters = @is_question or label is :comment
  for word in spoken { @said.push(Said { word, given, is_reporters }) }
}

fn Story.write(edit self, added: [Text], opening: Str = "", closing: Str = "") {
  @text.add("{opening}{added.join(" ")}{closing} ")
  for word in added { @written.push(Written { word, paragraph: @paragraph }) }
}

fn Story.add(edit self, step: Step, interview: Interview) {
  match step {
    :copied(from, length) => @write(interview.cut(from, length))
    :quoted(from, length) => {
      start = @written.size
      @write(interview.cut(from, length), "“", "”")
      @quotations.push((start, @written.size))
    }
    :name => @write(["Ana"])
    :filler(count) => @write(List.filled_by(count, n => "x{n}"))
    :blank_line => {
      @text.add("\n\n")
      @paragraph += 1
    }
  }
}

// The draft's words `start..end` match the notes' from `origin` on. Returns true if that's a run.
fn is_run(story: Story, said: [Said], start: Int, end: Int, origin: Int, min_words: Int) -> Bool {
  after = origin + end - start
  if end - start >= min_words {
    return [(start - 1, origin - 1), (end, after)].all(((in_draft, in_notes)) => {
      said.get(in_notes) is none or story.written.get(in_draft)?.word != said[in_notes].word
    })
  }

  given = said[origin].given
  is_whole_passage = said[origin..after].all(each => each.given == given)
    and said.get(origin - 1)?.given != given
    and said.get(after)?.given != given
  is_whole_passage or story.quotations.has((start, end))
}

// Tries every part of the draft against every part of the notes.
fn all_uses(story: Story, said: [Said], min_words: Int) -> List<Use> {
  var found = List<Use>()
  for start in 0..story.written.size {
    for origin in 0..said.size {
      var parts = List<Use>()
      for offset, next in said[origin..] {
        at = start + offset
        if story.written.get(at)?.word != next.word { break }
        if parts.last()?.given != next.given {
          parts.push(Use { start: at, end: at, origin: origin + offset, given: next.given })
        }

        parts[parts.size - 1].end += 1
        if is_run(story, said, start, at + 1, origin, min_words) { found.extend(parts) }
      }
    }
  }

  found.filter(part => part.end - part.start > 1 or said[part.origin].word != "de")
}

// A use gives way to a longer one on the same terms, or to an earlier origin of the same words.
// It's excused by a longer one that the source gave on looser terms.
fn Use.gives_way_to(self, other: Use, said: [Said]) -> Bool {
  if other.start > @start or other.end < @end { return false }
  is_longer = other.end - other.start > @end - @start
  if other.given == @given { return is_longer or other.origin < @origin }
  is_longer
    and other.given.strictness < @given.strictness
    and not said[other.origin..].first_items(other.end - other.start).any(each => each.is_reporters)
}

// Words of the name that touch make one mention.
fn Use.names_beside(self, written: [Written]) -> List<Int> {
  var found = List<Int>()
  positions: List<Int> = List.filled_by(written.size, at => at)
  for mention in positions.split_where(at => written[at].word != "Ana") {
    is_beside = mention.any(name => any at in @start..@end {
      (at - name).abs() - 1 <= 30 or written[at].paragraph == written[name].paragraph
    })

    if is_beside { found.extend(mention) }
  }

  found
}

fn expected_reports(story: Story, said: [Said], min_words: Int) -> List<Report> {
  taken = all_uses(story, said, min_words)
  var reports = List<Report>()
  for one in taken {
    if taken.any(other => one.gives_way_to(other, said)) { continue }
    names = if one.given is :unnamed { one.names_beside(story.written) } else { List<Int>() }
    if one.given is :off or not names.is_empty() {
      reports.push_unique(Report { start: one.start, end: one.end, origin: one.origin, names })
    }
  }

  reports.sorted_by(report => (report.start, -report.end, report.origin))
}

fn actual_reports(story: Story, interview: Interview, min_words: Int) -> List<Report> {
  findings.find(Draft(story.text), notes_of(interview.text), min_words).map(finding => {
    var names = List<Int>()
    if finding.breach is :attributed(ranges) {
      for range in ranges {
        for at in range.start..range.end { names.push(at) }
      }
    }

    used = finding.borrowing.in_draft
    Report { start: used.start, end: used.end, origin: finding.borrowing.in_notes.start, names }
  })
}

fn compare(remarks: [Remark], steps: [Step], min_words: Int) {
  var interview = Interview {}, story = Story {}
  for remark in remarks { interview.add(remark) }
  for step in steps { story.add(step, interview) }
  expect actual_reports(story, interview, min_words)
    == expected_reports(story, interview.said, min_words)
}

test "the check reports just what the model does" (
  remarks: Remarks,
  steps: Steps,
  min_words: RunSize,
) {
  compare(remarks, steps, min_words)
}

const sentence: Tokens = [:b, :c, :de, :d, :b]

test "so it does for a sentence and two repeats, whoever spoke them and on whatever terms" {
  var remarks = List<Remark>()
  for content in [Content.fresh(sentence), :repeated(0, each(4, 5)), :repeated(1, each(3, 4))] {
    remarks.push(Remark {
      label: each(Label.question, :answer, :comment),
      given: each(Given.all),
      content,
    })
  }

  compare(remarks, [:name, :copied(0, 5)], 3)
}

test "so it does for every cut across a change of terms, in quotation marks or not" {
  first = Remark { label: :answer, given: each(Given.all), content: :fresh([:b, :c, :de]) }
  second = Remark { label: :same_turn, given: each(Given.all), content: :fresh([:d, :c, :c, :b]) }
  (from, length) = (each(0..6), each(1..6))
  compare([first, second], [:name, each(Step.copied(from, length), :quoted(from, length))], 4)
}

test "so it does for a name on either side of the limit, above or below the quotation" {
  remark = Remark { label: :answer, given: :unnamed, content: :fresh(sentence) }
  var steps: List<Step> = [:name, :filler(each(28..33)), :quoted(0, each(1, 5))]
  if each(true, false) { steps.insert(each(1, 2), :blank_line) }
  compare([remark], if each(true, false) { steps } else { steps.reversed() }, 4)
}
