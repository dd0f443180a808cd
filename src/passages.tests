import ./speakers { Cast }

const sample = """
  No café.
  P: Quem mandou pagar?
  R: Foi o prefeito. Ele disse "paga" e saiu.

  Mandou pagar tudo.
  P: E depois?
  R: O prefeito viajou.
  """

fn located(name: Str) -> Text {
  transcript =
    Transcript(sample, Layout(sample), Cast([], []), [Span { start: 0, end: sample.size }])
  passage = parse(name) else return "unreadable"
  match passage.locate(sample, Layout(sample), transcript).to_restrict {
    :certain(span) => span.of(sample)
    :ambiguous(candidates) => "any of: {candidates.map(span => span.of(sample)).join(" | ")}"
    :unknown => "unknown"
  }
}

test "a quotation names its words and their closing punctuation" {
  expect located(each(`"foi o prefeito"`, " “Foi o Prefeito.” ")) == "Foi o prefeito."
  expect located(`"Ele disse "paga" e saiu"`) == `Ele disse "paga" e saiu.`
  expect located(`"o prefeito"`) == "any of: o prefeito. | O prefeito"
}

test "a range runs from its first words to its last" {
  expect located(each(`"foi" até "disse"`, `from "foi" to "disse"`)) == "Foi o prefeito. Ele disse"
  expect located(`"prefeito" até "disse"`) == "prefeito. Ele disse"
  expect located(`"foi" até "prefeito"`).starts_with("any of: Foi o")
  expect located(`"foi" até "prefeito"`).ends_with("R: O prefeito")
  expect located(`"disse" até "foi"`) == "unknown"
  expect located(each(`"foi" até "governador"`, `"governador" até "disse"`)) == "unknown"
  expect located(`"foi o prefeito" até "prefeito"`).starts_with("any of: Foi o")
  expect located(`"prefeito" até "prefeito"`).starts_with("prefeito. Ele")
}

test "an answer is named by any words in it, even if the question has them too" {
  expect located(each(`resposta "saiu"`, `answer "mandou pagar"`))
    == "R: Foi o prefeito. Ele disse \"paga\" e saiu.\n\nMandou pagar tudo.\n"
  expect located(`resposta "prefeito"`).starts_with("any of:")
  expect located("resposta \"{each("café", "quem", "tudo e depois")}\"") == "unknown"
}

test "anything else is everything, unknown or unreadable" {
  expect located("tudo") == sample
  expect located(each(`""`, `"governador"`)) == "unknown"
  expect located(each("", `"foi`, `tudo menos "foi"`, `"foi" e o resto`)) == "unreadable"
}
