// Compares what `check` finds with a plain model, on generated notes that repeat themselves and
// drafts that are cut from them.
import ./drafts { Draft }
import ./findings
import ./helpers { notes_of }

// With so few words, the same ones are often said twice. "de" shows nothing by itself.
type Token = b | c | d | de
type Tokens = List<Token> where 1 <= it.size <= 5
type Position = Int where 0 <= it <= 12
type Length = Int where 1 <= it <= 7
type RunSize = Int where 1 <= it <= 4
type NearLimit = Int where 28 <= it <= 32

table Given | opening: Str | closing: Str | strictness: Int {
  freely    | ""           | ""           | 0
  unnamed   | "[sem nome]" | "[com nome]" | 1
  off       | "[off]"      | "[on]"       | 2
}

// A transcript has two sources. Other notes have only Ana, and label all her answers alike.
table Label | written: Str | in_transcript: Str {
  same_turn | " "          | " "
  question  | "\nP: "      | "\nLia: "
  answer    | "\nR: "      | "\nAna: "
  other     | "\nR: "      | "\nRui: "
  unknown   | "\nR: "      | "\nR: "
  comment   | " ("         | " ("
}

type Content = fresh(Tokens) | repeated(Position, Length)
data Remark { label: Label, given: Given, content: Content }
type Remarks = List<Remark> where it.size <= 6

// How the draft sets off words that it has from the notes.
table Setting | opening: Str | closing: Str {
  plain       | ""           | ""
  quoted      | "“"          | "”"
  speech      | "\n—"        | "—"
  parentheses | "("          | ")"
  brackets    | "["          | "]"
}

// The draft leaves out the notes' comments if `drops_comments`, and may add words of its own after
// `inserts_after` of theirs.
data Cut {
  from: Position,
  length: Length,
  setting: Setting = :plain,
  drops_comments: Bool = false,
  inserts_after: Length? = none,
}

type Step = copied(Cut) | name | other_name | filler(NearLimit) | blank_line

type Steps = List<Step> where it.size <= 6

// `at` is a word's position in its whole text, and `remark` is that of its remark's first word.
// `source` is who said it, if that's a known source.
data Said {
  word: Text,
  at: Int,
  remark: Int,
  given: Given,
  is_comment: Bool,
  is_reporters: Bool,
  source: Text?,
}

data Written { word: Text, at: Int, paragraph: Int, is_inserted: Bool }

data Interview {
  is_transcript: Bool,
  text: Text = "[fonte: Ana]\n",
  said: List<Said> = [],
  turn: Label? = none,
}

data Story {
  text: Text = "",
  written: List<Written> = [],
  quotations: List<(Int, Int)> = [],
  paragraph: Int = 0,
}

// The draft's words `start..end` are the notes' words from `origin` on. `sources` has each one's.
data Use {
  start: Int,
  end: Int,
  origin: Int,
  given: Given,
  may_excuse: Bool,
  sources: List<Text?> = [],
}

// `names` has the position of each word that names a source beside the use.
data Report { start: Int, end: Int, origin: Int, names: List<Int> }

fn Interview.cut(self, cut: Cut) -> List<Text> {
  kept = @said.filter(each => not (cut.drops_comments and each.is_comment))
  if kept.is_empty() { return ["b"] }
  kept[cut.from % kept.size..].first_items(cut.length).map(each => each.word)
}

fn Interview.add(edit self, remark: Remark) {
  spoken: List<Text> = match remark.content {
    :fresh(tokens) => tokens.map(token => "{token.name}")
    :repeated(from, length) => @cut(Cut { from, length })
  }

  Remark { label, given, .. } = remark
  if label is not :same_turn | :comment {
    // What's above the first label turns out to be the reporter's heading.
    if @turn is none {
      for edit above in @said { above.is_reporters = true }
    }

    @turn = label
  }

  @text.add(if @is_transcript { label.in_transcript } else { label.written })
  @text.add("{given.opening} {spoken.join(" ")}. {given.closing}")
  if label is :comment { @text.add(")") }

  is_comment = label is :comment
  is_reporters = @turn is some(:question) or is_comment
  source: Text? = match (@is_transcript, @turn) {
    (false, _) | (true, some(:answer)) => "Ana"
    (true, some(:other)) => "Rui"
    else => none
  }

  first = @said.size
  for index, word in spoken {
    @said.push(Said {
      word,
      at: first + index,
      remark: first,
      given,
      is_comment,
      is_reporters,
      source,
    })
  }
}

fn Story.write(edit self, added: [Text], is_inserted: Bool = false) {
  @text.add(" {added.join(" ")} ")
  for word in added {
    @written.push(Written { word, at: @written.size, paragraph: @paragraph, is_inserted })
  }
}

fn Story.write_cut(edit self, cut: Cut, interview: Interview) {
  taken = interview.cut(cut)
  before = taken.first_items(cut.inserts_after else taken.size)
  is_inserted = cut.setting is :parentheses | :brackets
  start = @written.size

  @text.add(cut.setting.opening)
  @write(before, is_inserted)
  if cut.inserts_after is not none {
    @text.add("[")
    @write(["y"], is_inserted: true)
    @text.add("]")
  }

  @write(taken[before.size..], is_inserted)
  @text.add(cut.setting.closing)
  if cut.setting is :quoted | :speech { @quotations.push((start, @written.size)) }
}

fn Story.add(edit self, step: Step, interview: Interview) {
  match step {
    :copied(cut) => @write_cut(cut, interview)
    :name => @write(["Ana"])
    :other_name => @write(["Rui"])
    :filler(count) => @write(List.filled_by(count, n => "x{n}"))
    :blank_line => {
      @text.add("\n\n")
      @paragraph += 1
    }
  }
}

fn Story.without_insertions(self) -> Story {
  kept = @written.filter(each => not each.is_inserted)
  quotations = @quotations.map(((start, end)) => {
    (Int(kept.count(each => each.at < start)), Int(kept.count(each => each.at < end)))
  })

  Story { ..self, written: kept, quotations }
}

// The draft's words `start..end` match the notes' from `origin` on. Returns true if that's a run.
fn is_run(story: Story, said: [Said], start: Int, end: Int, origin: Int, min_words: Int) -> Bool {
  after = origin + end - start
  if end - start >= min_words {
    return [(start - 1, origin - 1), (end, after)].all(((in_draft, in_notes)) => {
      said.get(in_notes) is none or story.written.get(in_draft)?.word != said[in_notes].word
    })
  }

  given = said[origin].given
  is_whole_passage = said[origin..after].all(each => each.given == given)
    and said.get(origin - 1)?.given != given
    and said.get(after)?.given != given
  remark = said[origin].remark
  is_enclosed =
    given is not :freely and said[origin..after] == said.filter(each => each.remark == remark)
  is_whole_passage or is_enclosed or story.quotations.has((start, end))
}

// Tries every part of the draft against every part of the notes.
fn uses(story: Story, said: [Said], min_words: Int, is_as_written: Bool) -> List<Use> {
  var found = List<Use>()
  for start in 0..story.written.size {
    for origin in 0..said.size {
      var parts = List<Use>()
      for offset, next in said[origin..] {
        word = story.written.get(start + offset) else break
        if word.word != next.word { break }
        if parts.last()?.given != next.given {
          parts.push(Use {
            start: word.at,
            end: word.at,
            origin: next.at,
            given: next.given,
            may_excuse: is_as_written,
          })
        }

        edit part = parts[parts.size - 1]
        part.end = word.at + 1
        part.sources.push_unique(next.source)
        if next.is_reporters { part.may_excuse = false }
        if is_run(story, said, start, start + offset + 1, origin, min_words) { found.extend(parts) }
      }
    }
  }

  found
}

// Tries the draft with and without its insertions against the notes with and without their
// comments.
fn all_uses(story: Story, said: [Said], min_words: Int) -> List<Use> {
  uninterrupted = story.without_insertions()
  uncommented = said.filter(each => not each.is_comment)
  found = uses(story, said, min_words, is_as_written: true)
    + uses(uninterrupted, said, min_words, is_as_written: false)
    + uses(story, uncommented, min_words, is_as_written: false)
    + uses(uninterrupted, uncommented, min_words, is_as_written: false)
  found.filter(part => part.end - part.start > 1 or said[part.origin].word != "de")
}

// Words protect the source who said them, or every source if no known one did.
fn Use.protected(self) -> List<Text> {
  everyone: List<Text> = ["Ana", "Rui"]
  everyone.filter(name => @given is :unnamed and (@sources.has(name) or @sources.has(none)))
}

fn Use.lies_in(self, other: Use) -> Bool { other.start <= @start and @end <= other.end }

fn Use.size(self) -> Int { @end - @start }

// A use is excused by a longer one on looser terms, if one known source said all of both.
fn Use.is_excused_by(self, other: Use) -> Bool {
  @lies_in(other)
    and other.size() > @size()
    and other.given.strictness < @given.strictness
    and other.may_excuse
    and @sources is [some(_)]
    and other.sources == @sources
}

// It gives way to a longer one on the same terms, or to an earlier origin of the same words, if
// that protects the same names.
fn Use.gives_way_to(self, other: Use) -> Bool {
  @lies_in(other)
    and other.given == @given
    and (other.size() > @size() or other.origin < @origin)
    and other.protected() == @protected()
}

// Words of the name that touch make one mention.
fn Use.names_beside(self, written: [Written], source: Str) -> List<Int> {
  var found = List<Int>()
  positions: List<Int> = List.filled_by(written.size, at => at)
  for mention in positions.split_where(at => written[at].word != source) {
    is_beside = mention.any(name => any at in @start..@end {
      (at - name).abs() - 1 <= 30 or written[at].paragraph == written[name].paragraph
    })

    if is_beside { found.extend(mention) }
  }

  found
}

fn expected_reports(story: Story, said: [Said], min_words: Int) -> List<Report> {
  found = all_uses(story, said, min_words)
  taken = found.filter(one => not found.any(other => one.is_excused_by(other)))
  var reports = List<Report>()
  for one in taken.sorted_by(each => (each.start, -each.end, each.origin)) {
    if taken.any(other => one.gives_way_to(other)) { continue }
    names = one.protected().flat_map(source => one.names_beside(story.written, source))
    is_told =
      reports.any(earlier => earlier.end >= one.end and names.all(at => earlier.names.has(at)))
    if one.given is :off or not (names.is_empty() or is_told) {
      reports.push_unique(Report { start: one.start, end: one.end, origin: one.origin, names })
    }
  }

  reports
}

fn actual_reports(story: Story, interview: Interview, min_words: Int) -> List<Report> {
  findings.find(Draft(story.text), notes_of(interview.text), min_words).map(finding => {
    var names = List<Int>()
    if finding.breach is :attributed(ranges) {
      for range in ranges {
        for at in range.start..range.end { names.push(at) }
      }
    }

    used = finding.borrowing.in_draft
    Report { start: used.start, end: used.end, origin: finding.borrowing.in_notes.start, names }
  })
}

fn compare(remarks: [Remark], steps: [Step], min_words: Int, is_transcript: Bool = false) {
  var interview = Interview { is_transcript }, story = Story {}
  if is_transcript { interview.text.add("[fonte: Rui] [repórter: Lia]\n") }
  for remark in remarks { interview.add(remark) }
  for step in steps { story.add(step, interview) }
  expect actual_reports(story, interview, min_words)
    == expected_reports(story, interview.said, min_words)
}

test "the check reports just what the model does" (
  remarks: Remarks,
  steps: Steps,
  min_words: RunSize,
) {
  compare(remarks, steps, min_words)
}

test "so it does for a transcript with two sources" (
  remarks: Remarks,
  steps: Steps,
  min_words: RunSize,
) {
  compare(remarks, steps, min_words, is_transcript: true)
}

const sentence: Tokens = [:b, :c, :de, :d, :b]

test "so it does for a sentence and two repeats, whoever spoke them and on whatever terms" {
  var remarks = List<Remark>()
  for content in [Content.fresh(sentence), :repeated(0, each(4, 5)), :repeated(1, each(3, 4))] {
    remarks.push(Remark {
      label: each(Label.same_turn, :question, :answer, :comment),
      given: each(Given.all),
      content,
    })
  }

  compare(remarks, [:name, :copied(Cut { from: 0, length: 5 })], 3)
}

test "so it does in a transcript, whichever of its speakers gave the sentence and the repeats" {
  var remarks = List<Remark>()
  for content in [Content.fresh(sentence), :repeated(0, each(4, 5)), :repeated(1, 3)] {
    label = each(Label.question, :answer, :other, :unknown)
    remarks.push(Remark { label, given: each(Given.all), content })
  }

  compare(
    remarks,
    [:name, :copied(Cut { from: 0, length: 5 }), :other_name],
    3,
    is_transcript: true,
  )
}

test "so it does for every cut across a change of terms, in quotation marks or not" {
  first = Remark { label: :answer, given: each(Given.all), content: :fresh([:b, :c, :de]) }
  second = Remark { label: :same_turn, given: each(Given.all), content: :fresh([:d, :c, :c, :b]) }
  cut = Cut { from: each(0..6), length: each(1..6), setting: each(Setting.plain, :quoted, :speech) }
  compare([first, second], [:name, :copied(cut)], 4)
}

test "so it does for a name on either side of the limit, above or below the quotation" {
  remark = Remark { label: :answer, given: :unnamed, content: :fresh(sentence) }
  quotation = Cut { from: 0, length: each(1, 5), setting: :quoted }
  var steps: List<Step> = [:name, :filler(each(28..33)), :copied(quotation)]
  if each(true, false) { steps.insert(each(1, 2), :blank_line) }
  compare([remark], if each(true, false) { steps } else { steps.reversed() }, 4)
}

test "so it does for a sentence that's interrupted in either text, beside a repeat of its middle" {
  given = each(Given.all)
  remarks: List<Remark> = [
    Remark { label: :answer, given, content: :fresh([:b, :c]) },
    Remark { label: each(Label.comment, :same_turn), given, content: :fresh([:de]) },
    Remark { label: :same_turn, given, content: :fresh([:d, :b]) },
    Remark { label: :answer, given: each(Given.all), content: :repeated(1, 3) },
  ]
  cut = Cut {
    from: 0,
    length: each(3, 5),
    setting: each(Setting.plain, :quoted, :parentheses),
    drops_comments: each(true, false),
    inserts_after: if each(true, false) { each(1, 3) } else { none },
  }

  compare(remarks, [:name, :copied(cut)], each(3, 4))
}
