// Whatever a transcript's gaps take, its copy says who speaks. These compare generated transcripts
// with a plain model of the copy, and with what a reader would make of it.
import ./cast { two_sources }
import ./helpers { copy_of }

// `caption` is for a gap that takes the whole label. Every line ends with a full stop.
table Label | written: Str       | name: Str | caption: Str     | may_be_martas: Bool {
  marta     | "Marta"            | "Marta"   | "Marta"          | true
  timed     | "0:15Marta (x)"    | "Marta"   | "Marta"          | true
  joao      | "[00:01] (x) JOÃO" | "JOÃO"    | "JOÃO"           | false
  ana       | "Ana"              | "Ana"     | "Ana"            | true
  question  | "- P"              | "P"       | "P"              | true
  answer    | "R"                | "R"       | "R"              | true
  stranger  | "Falante 2"        | "Falante" | "[desconhecido]" | true
  disputed  | "JOÃO (?)"         | "JOÃO"    | "[desconhecido]" | true
}

table Filler | written: Str {
  word       | "b"
  aside      | "[risos]"
  comment    | "(x)"
  dash       | "-"
}

type Terms = on_record | unnamed | off_record
data Part { filler: Filler, terms: Terms }
type Parts = List<Part> where it.size <= 3

// A space follows the colon, and a full stop and a line end follow the parts.
data Turn { label: Label, shows_label: Bool, shows_space: Bool, parts: Parts, shows_end: Bool }
type Turns = List<Turn> where 1 <= it.size <= 5

fn marked(text: Str, terms: Terms) -> Text {
  match terms {
    :on_record => text
    :unnamed => "[sem nome]{text}[com nome]"
    :off_record => "[off]{text}[on]"
  }
}

fn shown_if(is_shown: Bool, text: Str) -> Text {
  marked(text, if is_shown { :on_record } else { :off_record })
}

fn Turn.written(self) -> Text {
  shown_if(@shows_label, "{@label.written}:")
    + shown_if(@shows_space, " ")
    + @parts.map(part => marked("{part.filler.written} ", part.terms)).join("")
    + shown_if(@shows_end, ".\n")
}

fn Turn.shows_words(self) -> Bool {
  @parts.any(part => part.filler is :word and part.terms is not :off_record)
}

// Lists what the copy has of a turn. "" is a space that's shown, which separates two gaps.
fn Turn.items(self) -> List<Text> {
  var items = List<Text>()
  if @shows_label {
    items = ["{@label.written}:", if @shows_space { "" } else { "[...]" }]
  } else if @shows_words() {
    items = ["{@label.caption}:"]
  } else {
    items = ["[...]", if @shows_space { "" } else { "[...]" }]
  }

  for part in @parts {
    items.push(
      if part.terms is :off_record { "[...]" } else { marked(part.filler.written, part.terms) }
    )
  }

  items + [if @shows_end { ".\n" } else { "[...]" }]
}

// Leaves out spaces, and the names, since who_agreed_model.tests says which are hidden.
fn squeezed(text: Str) -> Text {
  text.replace(" ", "").replace("Marta", "[nome]").replace("JOÃO", "[nome]").trim()
}

test "the copy matches the model" (turns: Turns) {
  var items: List<Text> = [".\n"]
  for turn in turns {
    is_labeled = turn.shows_label or turn.shows_words()
    if is_labeled and items.last() != ".\n" { items.push("\n") }
    for item in turn.items() {
      if item != "[...]" or items.last() != item { items.push(item) }
    }
  }

  shared = copy_of("{two_sources}.\n{turns.map(turn => turn.written()).join("")}")
  expect squeezed(shared) == squeezed(items.join(""))

  is_protected = turns.any(turn => {
    turn.label.may_be_martas
      and turn.parts.any(part => part.terms is :unnamed and part.filler is :word | :comment)
  })

  if is_protected { expect not shared.contains("Marta") }
}

// Whether each piece of a line is off the record, so that a gap may begin or end inside a label.
data Torn { label: Label, withholds: [Bool; 8] }
type TornLines = List<Torn> where 1 <= it.size <= 4

test "wherever the gaps fall, words stand under their own label, and a withheld turn has none" (
  lines: TornLines,
) {
  var text = "{two_sources}Ana: w."
  for n, line in lines {
    text.add(shown_if(not line.withholds[0], "\n"))
    pieces = line.label.written.words().map(word => "{word} ") + [":", " b{n}", " c{n}", "."]
    for index, piece in pieces { text.add(shown_if(not line.withholds[index + 1], piece)) }
  }

  shared = copy_of(text)
  var rest = shared.cut_text("w.").1 else panic("the first question is shown")
  for n, line in lines {
    word = ["b{n}", "c{n}"].first_where(each => shared.contains(each)) else continue
    (above, some(below)) = rest.cut_text(word) else panic("the words are in order")
    is_unknown = line.label is :stranger | :disputed
    expect above.lines()[1..].any(heading => {
      heading.has(':')
        and (heading.contains(line.label.name)
          or (is_unknown and heading.starts_with("[desconhecido]:")))
    })

    rest = below.cut_text("c{n}").1 else below
  }

  labeled =
    shared.lines().count(heading => heading.replace("0:15", "").replace("00:01", "").has(':'))
  expect labeled
    <= 1 + lines.count(line => {
      line.withholds[1..line.label.written.words().count() + 5].has(false)
    })
}
