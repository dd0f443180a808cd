import ./helpers { outline, problems }

test "notes are on the record until a mark restricts them" {
  expect outline("") == ""
  expect outline("a [off] b [on] c [sem nome] d [com nome] e") == "a -b c ~d e"
  expect outline("a [off] b [/off] c [sem nome] d [/sem nome] e") == "a -b c ~d e"
  expect problems("[on] a [off] b [on] c [on, sem nome] d [com nome]").is_empty()
}

test "each restriction is lifted only by its own mark" {
  expect outline("[sem nome] a [off] b [on] c [com nome] d") == "~a -b ~c d"
  expect outline("[off] a [sem nome] b [com nome] c [on] d") == "-a -b -c d"
  expect outline("[off] a [on, sem nome] b [com nome] c") == "-a ~b c"
  expect outline("a [sem nome] b [on] c") == "a ~b ~c"
  expect problems("a [sem nome] b [on] c") == [:unclosed_unnamed]
}

test "an unclosed restriction lasts to the end" {
  expect outline("a [off] b\n\nc") == "a -b -c"
  expect outline("a [off] b [off] c [on] d") == "a -b -c -d"
  expect problems("a [off] b [off] c [on] d") == [:unclosed_off]
  expect outline("a [off] b [off] c [on] d [on] e") == "a -b -c -d e"
}

test "a restriction that was never opened reaches back to its last mark" {
  expect outline("a [on] b") == "-a b"
  expect outline("a [com nome] b") == "~a b"
  expect outline("a [off] b [on] c [on] d") == "a -b -c d"
  expect problems("a [off] b [on] c [on] d") == [:never_opened]
}
