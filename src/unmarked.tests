import ./helpers { outline, problems }

test "a restriction without square brackets is still a restriction" {
  text = "b\n\nc {each("(off)", "\{off}", "OFF", "— off —")} d [on] e"
  expect outline(text) == "b -c -off -d e"
  expect problems(text) == [:hedged_restriction]
  expect outline("Off: b") == "-off -b"
}

test "so is one that the source only spoke" {
  expect outline("P: b\nR: c, mas em off. d") == "p b -r -c -mas -em -off -d"
  expect outline("b\n\nc, não me cite") == "b ~c ~nao ~me ~cite"
}

test "unless a mark already says where it begins" {
  expect outline("b em off: [off] c [on] d") == "b em off -c d"
  expect outline("b [off] em off c [on] d") == "b -em -off -c d"
}

test "everyday uses of the same words aren't restrictions" {
  expect problems(each("They laid off ten", "Uma rua sem nome.", "No play-off.", "E depois: nada"))
    .is_empty()
}

test "an agreement without square brackets can't be read" {
  text = `b c (depois 2027-01-06 off: "b")`
  expect outline(text).starts_with("-b -c")
  expect problems(text) == [:unreadable_mark]
}

test "a restriction in a comment counts, whatever else the comment says" {
  expect outline("P: b\nR: (pediu off) c [on] d") == "p b -r -pediu -off -c d"
  expect outline("(off daqui em diante) b") == "-off -daqui -em -diante -b"
  expect outline("b (pediu anonimato) c [com nome] d") == "~b ~pediu ~anonimato ~c d"
}
