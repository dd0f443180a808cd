// Releases every run of words of a sentence that has numbers, and compares with a plain model.
import ./helpers { outline, problems }
import ./warnings { Problem }

// What comes between two groups of digits.
table Joint | written: Str | is_in_number: Bool {
  point     | "."          | true
  comma     | ","          | true
  space     | " "          | false
  list      | ", "         | false
  ellipsis  | "..."        | false
  percent   | "%,"         | false
  slash     | "/"          | false
}

test "a release frees its words, unless it begins or ends inside a number" {
  joints = [each(Joint.all), each(Joint.all)]
  said: List<Text> = ["b", "1", "20", "300", "c"]
  is_inside = [false, false, joints[0].is_in_number, joints[1].is_in_number, false, false]
  start = each(0..said.size)
  end = each(start + 1..=said.size)
  passage = if end - start > 2 and each(true, false) {
    "\"{said[start]}\" até \"{said[end - 1]}\""
  } else {
    "\"{said[start..end].join(" ")}\""
  }

  sentence = "b,1{joints[0].written}20{joints[1].written}300.c"
  text = "[off]{sentence}[on] [depois 6/1/2027 on: {passage}]"
  is_refused = is_inside[start] or is_inside[end]
  expected = List.filled_by(said.size, at => {
    "{if start <= at < end and not is_refused { "" } else { "-" }}{said[at]}"
  })

  expect outline(text) == expected.join(" ")
  warned: List<Problem> = if is_refused { [:release_inside_number] } else { [] }
  expect problems(text) == warned
}

test "nor does it give the name back, and the other half of a pair still restricts" {
  sentence = "[fonte: Ana] R: [off, sem nome] b 1.500 c [on, com nome]"
  expect outline(sentence + `[depois 6/1/2027 on: tudo][depois 6/1/2027 com nome: "b 1"]`)
    == "r ~b ~1 ~500 ~c"
  expect outline(`b [off] c 1,5 [on] [depois 6/1/2027 on, sem nome: "b c 1"]`) == "~b -c -1 -5"
}

test "an answer may be named by part of a number, since all of it is released" {
  expect outline(`R: [off] b 1.500.000 [on] [depois 6/1/2027 on: resposta "1.500"]`)
    == "r b 1 500 000"
}
