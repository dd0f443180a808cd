import ./helpers { notes_of, outline, problems }

test "a source withdraws an earlier answer" {
  text = "P: b\nR: c\n\nd\nP: e\nR: f\n[depois 2027-01-06 off: resposta \"c\"]"
  expect outline(text) == "p b -r -c -d p e r f"
  expect problems(text).is_empty()
}

test "a source releases one sentence" {
  text = "[off] B c. D e. F. [on] g [{each("depois 6/1/2027,", "Later 2027-01-06")} on: \"D e.\"]"
  expect outline(text) == "-b -c d e -f g"
  expect problems(text).is_empty()
}

test "an agreement changes only the restriction that it speaks of" {
  expect outline("b [off] c [on] [depois 2027-01-06 sem nome: tudo]") == "~b -c"
  expect outline(`[sem nome, off] b c [depois 2027-01-06 on: "b"]`) == "~b -c"
  expect outline(`[sem nome, off] b c [depois 2027-01-06 com nome: "b"]`) == "-b -c"
  expect outline(`[sem nome, off] b c [depois 2027-01-06 on, com nome: "b"]`) == "b -c"
  expect outline(`[off] b c [depois 2027-01-06 on, sem nome: "b"]`) == "~b -c"
}

test "dates decide which agreement is later, and then the order of the notes" {
  release = `[depois 2027-01-06 on: "b"]`
  expect outline("b c {release} [depois 2027-01-07 off: tudo]") == "-b -c"
  expect outline("b c [depois 2027-01-07 off: tudo] {release}") == "-b -c"
  expect outline("b c {release} [depois 2027-01-06 off: tudo]") == "-b -c"
  expect outline("b c [depois 2027-01-06 off: tudo] {release}") == "b -c"
  expect outline("b c {release} [depois 2026-01-07 off: tudo]") == "b -c"
  expect problems("b c {release} [depois 2026-01-07 off: tudo]") == [:dates_out_of_order]
}

test "without a believable date, an agreement comes last and releases nothing" {
  date = each("", "2072-01-06", "31/2/2026", "6/1/27", "6/1", "6/jan", "6/nov/2026")
  expect outline("[off] b [on] [depois {date} on: tudo]") == "-b"
  expect outline("b [depois {date} off: tudo] [depois 2027-01-07 on: tudo]") == "-b"
  expect problems("b [depois {date} off: tudo]") == [:undated]
}

test "a restriction that's run together with the date isn't dropped as part of a bad date" {
  date = each("6/1/2027", "2027-01-06") + each("", ",", "-", "/")
  stated = each("off, sem nome", "OFF com nome", "unnamed, on", "not for attribution")
  text = "b c [depois {date}{stated}: \"b\"]"
  expect outline(text).starts_with("-b -c")
  expect problems(text).has(:unreadable_mark)
}

test "an unclear withdrawal takes all that it might mean" {
  expect outline(`b c b [depois 2027-01-06 off: "b"]`) == "-b c -b"
  expect problems(`b c b [depois 2027-01-06 off: "b"]`) == [:ambiguous_restriction]
  expect outline(`b c [depois 2027-01-06 off?: "b"]`) == "-b c"
  expect outline(`b [depois 2027-01-06 off: "z"] c`) == "-b -c"
  expect problems("b [depois 2027-01-06 off: aquela parte]") == [:unreadable_mark]
  expect problems(`b [depois 2027-01-06 off: "z"]`) == [:unplaced_restriction]
  expect problems(`b c [depois 2027-01-06 ofg: "b"]`) == [:unreadable_mark]
}

test "thousands of withdrawals that each fit many answers don't take long" {
  text = "R: b\n".repeat(30) + "P: c " + `[depois 2027-01-06 off: resposta "b"]`.repeat(5459)
  expect outline(text) == "-r -b ".repeat(30) + "p c"
}

test "an unclear release releases nothing" {
  (rest, problem) = each(
    (`on: "b"`, Problem.ambiguous_release),
    (`on: "z"`, Problem.unplaced_release),
    (`on?: "c"`, Problem.hedged_agreement),
    (`on: "d"`, Problem.release_above_passage),
  )
  text = "[off] b c b [depois 2027-01-06 {rest}] d [on]"
  expect outline(text) == "-b -c -b -d"
  expect problems(text) == [problem]
}

test "a range whose ends overlap doesn't release all the way to a repeat of one of them" {
  said = each("b c d segredo c d", "b c segredo b c d")
  text = "[off] {said} [on] [depois 2027-01-06 on: \"b c\" até \"c d\"]"
  expect outline(text).words().all(word => word.starts_with("-"))
  expect problems(text) == [:ambiguous_release]
}

test "a question mark after the passage is a doubt too, but one inside it isn't" {
  expect outline("[off] b [on] [depois 2027-01-06 on: {each(`"b"?`, "tudo?", "“b” (?)")}]") == "-b"
  expect outline(`[off] b? [on] [depois 2027-01-06 on: "b?"]`) == "b"
}

test "releasing everything doesn't release what's said afterward" {
  expect outline("[off] b [on] [depois 2027-01-06 on: tudo] [off] c [on]") == "b -c"
}

test "a withdrawal that's tacked on to another agreement isn't lost" {
  rest = each(
    `on: "b", off: "c"`,
    `on: "b", o resto off`,
    `on: tudo menos "c"`,
    `sem nome: "b", "c" off`,
  )
  expect outline("b c [depois 2027-01-06 {rest}]").starts_with("-b -c")
}

test "releasing an answer doesn't release what follows it after a blank line" {
  release = `[depois 7/1/2027 on: resposta "b"]`
  expect outline("R: [off] b [on]\n\nc:\n[off] d [on]\n\n{release}") == "r b c -d"
  expect outline("R: [off] b [on]\n\nP - c\nR - [off] d [on]\n{release}") == "r b p c r -d"
}

test "releasing an answer stops at the next label, however that's written" {
  label = each("P", "pergunta", "Q", "Question", "R", "RESPOSTA", "A", "Answer")
  text = "R: [off] b{each("\n", "\r\n", "\n  ")}{label}: c [on] [later 7/1/2027 on: answer \"b\"]"
  expect outline(text) == "r b -{label.lower_ascii()} -c"
}

test "a release warns if it leaves out another paragraph of the answer above it" {
  release = "[depois 7/1/2027 {each("on", "on, com nome", "on, sem nome")}: resposta \"b\"]"
  answer = "[fonte: Ana] R: [off] {each("b\n\nc", "c\n\nb")} [on]"
  expect problems("{answer} {release}") == [:partial_release]
  expect problems("[fonte: Ana] R: [off] b [on]\nc\n\n[risos] {release}\n\nd").is_empty()
  expect problems("[fonte: Ana] R:\n\n[off] b [on]\nP: c\n\nd {release}").is_empty()
}

test "an answer that isn't released gets no warning about its paragraphs" {
  answer = "R: [off] b\n\nc [on]"
  expect problems(answer + `[depois 7/1/2027 off: resposta "b"]`).is_empty()
  expect problems(answer + `[depois on: resposta "b"]`) == [:undated]
  expect problems(answer + `[depois 7/1/2027 on?: resposta "b"]`) == [:hedged_agreement]
}

test "words that fit two paragraphs of an answer, or cross a blank line, release nothing" {
  text = "R: [off] b c\n\nd b [on] [depois 7/1/2027 on: resposta \"{each("b", "c d")}\"]"
  expect outline(text) == "r -b -c -d -b"
  expect problems(text) == [:ambiguous_release]
}

test "a slash after the date doesn't turn a withdrawal into a release" {
  text = `b [off] c [on] [depois 6/1/2027 / off: "c"]`
  expect outline(text).starts_with("-b -c")
  expect problems(text).has(:unreadable_mark)
}

test "the word tudo in other quotation marks doesn't release everything" {
  text = "[off] Tudo. Segredo. [on] [depois 6/1/2027 on: 'Tudo.']"
  expect outline(text).starts_with("-tudo -segredo")
  expect problems(text).has(:unreadable_mark)
}

test "a release stops at the next question, in notes whose lines end with a bare CR" {
  text = "R: [off] b\r\rP: c\rR: d [on]\r[depois 6/1/2027 on: resposta \"b\"]"
  expect outline(text) == "r b -p -c -r -d"
}

test "a release stops at a line that has only a zero-width space" {
  expect outline("R: [off] b\n\u{200b}\nc [on] [depois 6/1/2027 on: resposta \"b\"]") == "r b -c"
}

test "a withdrawn answer doesn't end where a line wraps before the word pergunta" {
  text = "R: b fez uma\npergunta: c\nP: d [depois 6/1/2027 off: resposta \"b\"]"
  expect outline(text) == "-r -b -fez -uma -pergunta -c p d"
}

test "a passage may be quoted with its aside" {
  expect outline(`b c [risos] d e [depois 6/1/2027 off: "c [risos] d"]`) == "b -c -risos -d e"
}

test "a release that would undo a comment below it releases none of its passage" {
  text = "R: [off] b\nP: c\nR: d [on]\n[depois 6/1/2027 on: tudo]\n(Ligou e pediu off de novo.)"
  expect outline(text).starts_with("r -b -p -c -r -d -ligou")
  expect problems(text) == [:undoes_mark_below, :hedged_restriction]
}

test "whatever restricts a passage holds against a release above it, and not against one below" {
  (opening, closing, asked) = each(
    ("off", "on", each("[off?]", "(pediu off)", "(pediu off", "em off", "\nP: foi em off?")),
    ("sem nome", "com nome", each("[sem nome?]", "(anônima)", "não me cite")),
  )
  release = "[depois 6/1/2027 {closing}: {each("tudo", `"b"`, `resposta "b"`)}]"

  // The restriction may still be open, and a parenthesis may be.
  above =
    "[fonte: Ana] R: {each("b", "[{opening}] b [{closing}]", "[{opening}] b")} {each("", "(c")}"
  expect not is_first_word_free("{above} {release} {asked}")
  expect problems("{above} {release} {asked}").has(:undoes_mark_below)
  expect is_first_word_free("{above} {asked} {release}")
  expect not problems("{above} {asked} {release}").has(:undoes_mark_below)
}

fn is_first_word_free(text: Str) -> Bool {
  notes = notes_of(text)
  notes.standing_of(notes.transcript.words[0]).terms() is :on_record
}

test "so does a closing with nothing open" {
  (closing, asked) =
    each(("on", each("[on]", "[on?]")), ("com nome", each("[com nome?]", "[off, com nome]")))
  text = "[fonte: Ana] R: b [depois 6/1/2027 {closing}: tudo] {asked}"
  expect not is_first_word_free(text) and problems(text).has(:undoes_mark_below)
}

test "so does a comment that has the release inside it, if it asks again afterward" {
  comment = `(pediu anonimato [depois 6/1/2027 com nome: "b"]`
  expect is_first_word_free("R: b {comment} e agradeceu)")
  expect not is_first_word_free("R: b {comment} {each("mas quer ficar anônima", "não me cite")})")
}

test "each half of a pair is judged by itself" {
  above = `R: [off, sem nome] b [on, com nome] [depois 6/1/2027 on, com nome: "b"]`
  expect outline("{above} (anônima)").starts_with("~r ~b")
  expect outline("{above} (off)") == "-r -b -off"

  // The last release shows what became of the name.
  last = `[depois 7/1/2027 on: "b"]`
  expect outline("{above} (off) {last}") == "-r b -off"
  expect outline(`R: [off] b [on] [depois 6/1/2027 on, sem nome: "b"] (off) ` + last)
    == "-r ~b -off"
}

test "a request below a release leaves it alone if it's about other words" {
  below = each(
    "\nR: c (pediu off)",
    "[off] c [on]",
    "[off] c, em off [on]",
    "(off daqui em diante) [off] c [on]",
  )
  text = `R: [off] b [on] [depois 6/1/2027 on: "b"] ` + below
  expect is_first_word_free(text) and not problems(text).has(:undoes_mark_below)
}

test "a range with one end inside the other doesn't release all the way to a repeat of it" {
  text = `[off] b c d segredo c [on] [depois 2027-01-06 on: "b c d" até "c"]`
  expect outline(text) == "-b -c -d -segredo -c"
  expect problems(text) == [:ambiguous_release]
}
