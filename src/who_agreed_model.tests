// Compares the terms and the copy of generated transcripts with a plain model of who may agree to
// what.
import ./cast { one_source, two_sources }
import ./helpers { Stated, copy_of, outline }

type Who = nobody | reporter | marta | joao | stranger

// `with_one` is who speaks if Marta Silva is the only source, and `with_two` if João Silva is one
// too. Every line ends with a full stop, so only a stranger's label may be a wrapped line.
table Start | written: Str     | with_one: Who | with_two: Who {
  unlabeled | ""               | :nobody       | :nobody
  ana       | "[00:01] Ana:"   | :reporter     | :reporter
  question  | "P:"             | :reporter     | :reporter
  marta     | "Marta (00:02):" | :marta        | :marta
  joao      | "João:"          | :stranger     | :joao
  answer    | "R:"             | :marta        | :stranger
  surname   | "Silva:"         | :marta        | :stranger
  stranger  | "Falante 3:"     | :stranger     | :stranger
}

table Maker | written: Str | who: Who {
  unstated  | ""           | :nobody
  marta     | " por Marta" | :marta
  joao      | " by João"   | :joao
}

type Position = Int where 0 <= it <= 7
type Passage = everything | lines(Position, Position)
data Remark { start: Start, is_off: Bool, is_unnamed: Bool }
data Later { stated: Stated, maker: Maker, passage: Passage }
type Remarks = List<Remark> where 1 <= it.size <= 8
type Laters = List<Later> where it.size <= 4

data Line { who: Who, is_off: Bool, is_unnamed: Bool }

fn hold_interview(remarks: [Remark], has_two: Bool, edit text: Text) -> List<Line> {
  var lines = List<Line>(), who = Who.nobody
  for n, remark in remarks {
    Remark { start, is_off, is_unnamed } = remark
    if start is not :unlabeled {
      who = if has_two { start.with_two } else { start.with_one }
    }

    var said = "b{n} c{n}."
    if is_off { said = "[off] {said} [on]" }
    if is_unnamed { said = "[sem nome] {said} [com nome]" }
    text.add("{start.written} {said}\n")
    lines.push(Line { who, is_off, is_unnamed })
  }

  lines
}

// Returns true if the agreement changes a line of its passage that `who` said.
fn Later.covers(self, who: Who, has_two: Bool) -> Bool {
  if not @stated.restricts {
    return if has_two {
      @maker is not :unstated and who == @maker.who
    } else {
      who is not :stranger
    }
  }

  @passage is not :everything
    or @maker is :unstated
    or who == @maker.who
    or who is :stranger
    or (who is :nobody and @stated is :off)
}

fn agree(later: Later, has_two: Bool, edit lines: List<Line>, edit text: Text) {
  (first, last) = match later.passage {
    :everything => (0, lines.size - 1)
    :lines(a, b) => (min(a % lines.size, b % lines.size), max(a % lines.size, b % lines.size))
  }

  passage = if later.passage is :everything { "tudo" } else { "\"b{first}\" até \"c{last}\"" }
  text.add("[depois 6/1/2027 {later.stated.mark}{later.maker.written}: {passage}]")
  for edit line in lines[first..last + 1] {
    if not later.covers(line.who, has_two) { continue }
    if later.stated.is_about_name {
      line.is_unnamed = later.stated.restricts
    } else {
      line.is_off = later.stated.restricts
    }
  }
}

fn compare(remarks: [Remark], laters: [Later], has_two: Bool) {
  var text: Text = if has_two { two_sources } else { one_source }
  var lines = hold_interview(remarks, has_two, edit text)
  for later in laters { agree(later, has_two, edit lines, edit text) }

  is_unreadable = laters.any(later => {
    later.maker is not :unstated and not lines.any(line => line.who == later.maker.who)
  })

  listed = outline(text).words().map(word => "{word}")
  shared = copy_of(text)
  for n, line in lines {
    is_off = line.is_off or is_unreadable
    sign = if is_off { "-" } else if line.is_unnamed { "~" } else { "" }
    expect listed.has("{sign}b{n}") and listed.has("{sign}c{n}")
    expect shared.contains("b{n} c{n}") == not is_off
  }

  // A last question shows which names the copy hides, unless it's restricted itself.
  closed = copy_of("{text}\nAna: Marta, João?")
  if not closed.ends_with("?\n") { return }
  for (name, source, other) in [("Marta,", Who.marta, Who.joao), ("João?", Who.joao, Who.marta)] {
    is_protected =
      lines.any(line => line.is_unnamed and line.who != other) and (has_two or source is :marta)
    expect closed.contains(name) == not is_protected
  }
}

test "the terms and the copy match the model" (remarks: Remarks, laters: Laters, has_two: Bool) {
  compare(remarks, laters, has_two)
}

test "they match for every agreement on a transcript that has every kind of label" {
  stated = each(Stated.all)
  was_restricted = not stated.restricts
  remarks =
    Start.all.map(start => Remark { start, is_off: stated is :on, is_unnamed: was_restricted })
  passage = if each(true, false) { Passage.everything } else { :lines(each(0..8), each(3, 7)) }
  compare(remarks, [Later { stated, maker: each(Maker.all), passage }], each(true, false))
}
