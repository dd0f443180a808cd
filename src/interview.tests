import ./helpers { outline, problems }

test "notes are on the record until a mark restricts them" {
  expect outline("") == ""
  expect outline("a [off] b [on] c [sem nome] d [com nome] e") == "a -b c ~d e"
  expect outline("a [off] b [/off] c [sem nome] d [/sem nome] e") == "a -b c ~d e"
  expect problems("[fonte: Ana] [on] a [off] b [on] c [off] d [on, sem nome] e [com nome]")
    .is_empty()
}

test "every way to write an opening or a closing means the same" {
  opening = each("off", "em off", "off the record")
  closing = each("on", "em on", "on the record", "fim off", "fim do off", "end off")
  expect outline("b [{opening}] c [{closing}] d") == "b -c d"
}

test "so does every way to write them for the name" {
  opening = each("sem nome", "unnamed", "not for attribution")
  closing = each("com nome", "named", "for attribution", "fim sem nome", "/sem nome", "/unnamed")
  expect outline("b [{opening}] c [{closing}] d") == "b ~c d"
}

test "each restriction is lifted only by its own mark" {
  expect outline("[sem nome] a [off] b [on] c [com nome] d") == "~a -b ~c d"
  expect outline("[off] a [sem nome] b [com nome] c [on] d") == "-a -b -c d"
  expect outline("[off] a [on, sem nome] b [com nome] c") == "-a ~b c"
  expect outline("a [sem nome] b [on] c") == "-a -b ~c"
  expect problems("[fonte: Ana] a [sem nome] b [on] c") == [:unclosed_unnamed, :never_opened]
}

test "an unclosed restriction lasts to the end" {
  expect outline("a [off] b\n\nc") == "a -b -c"
  expect outline("a [off] b [off] c [on] d") == "a -b -c -d"
  expect problems("a [off] b [off] c [on] d") == [:unclosed_off]
  expect outline("a [off] b [off] c [on] d [on] e") == "a -b -c -d e"
}

test "a restriction that was never opened reaches back to its last mark" {
  expect outline("a [on] b") == "-a b"
  expect outline("[sem nome] a [on] b [com nome] c") == "-a ~b c"
  expect outline("a [com nome] b") == "~a b"
  expect outline("a [off] b [on] c [on] d") == "a -b -c d"
  expect problems("a [off] b [on] c [on] d") == [:never_opened]
}

test "a restriction in doubt covers the turn or the paragraph that it's in or follows" {
  mark = each("[off?]", "[talvez off]", "[acho que em off]", "[<- off]", "[[off]]")
  expect outline("P: b\nR: c\n\nd {mark} e [on] f") == "p b -r -c -d -e f"
  expect outline("b\n\nc {mark} d\n\ne") == "b -c -d -e"
  expect outline("b\n\nc\n\n{mark} d [on] e") == "b -c -d e"
  expect outline("b {mark} c [off] d [on] e") == "-b -c -d e"
  expect problems("b {mark} c [on] d") == [:hedged_restriction]
  expect outline("b\n\nc [sem nome?] d [com nome] e") == "b ~c ~d e"
}

test "a release in doubt releases nothing" {
  mark = each("on?", "talvez on", "acho que on", "maybe on", "(on)", "on…", "/off ?")
  expect outline("a [off] b [{mark}] c") == "a -b -c"
  expect problems("a [off] b [on?] c [on]") == [:hedged_release]
}

test "a mark that can't be read takes everything off the record" {
  mark = each("[of]", "[off", "off]", "[]", "[off\n\n]", "[ela retirou a primeira resposta]")
  text = "a\n\nb {mark} c [off] d [on] e"
  expect outline(text).words().all(word => word.starts_with("-"))
  expect problems(text).has(:unreadable_mark)
}

test "a transcriber's asides change nothing" {
  text = "a {each("[risos]", "[Inaudível]", "[...]", "[00:12:30]")} b"
  expect not outline(text).has('-')
  expect problems(text).is_empty()
}

test "a closing with no opening restricts the text before it when it's half of a pair" {
  ends_off = "[fonte: Ana] b [{each("fim do off, sem nome", "sem nome, on", "sem nome, /off")}] c"
  expect outline(ends_off) == "-b ~c"
  expect problems("{ends_off} [com nome]") == [:never_opened]
  expect outline("b [{each("off, com nome", "com nome, off", "off, /sem nome")}] c [on] d")
    == "~b -c d"
}

test "so does one in a pair that's in doubt, though it releases nothing" {
  expect outline("P: b\nR: c [on, sem nome?] d") == "p -b -r -c ~d"
  expect outline("b\n\nc [off] d [on, sem nome?] e [on] f") == "b ~c -d -e ~f"
}

test "a slash between two terms closes the second only after a comma" {
  expect outline("[off] b [sem nome, /off] c") == "-b ~c"
  expect outline("[off, sem nome] b [/off, /sem nome] c") == "-b c"
  expect outline("b [{each("sem nome/off", "sem nome / off")}] c [on] d") == "b -c ~d"
  expect problems("b [sem nome /off] c") == [:unreadable_mark]
  expect outline(`b c [depois 2027-01-06 sem nome, /off: "b"]`) == "-b c"
}

test "a pair in a later agreement restricts nothing before its passage" {
  expect outline(`b c [depois 2027-01-06 on, sem nome: "c"]`) == "b ~c"
  expect outline(`b c [depois 2027-01-06 off, com nome: "c"]`) == "b -c"
}

test "an opening in a pair that's in doubt needs a closing of its own" {
  expect outline("[off] b [off, sem nome?] c [on] d") == "-b -c -d"
}

test "a comment still counts if a pair that's in doubt may have closed its restriction" {
  expect outline("b [off] c [on, com nome?] d (off) e") == "-b -c -d -off -e"
}
