import ./cast { two_sources }
import ./helpers { notes_of, outline, problems }

test "a restriction without square brackets is still a restriction" {
  text = "b\n\nc {each("(off)", "\{off}", "OFF", "— off —")} d [on] e"
  expect outline(text) == "b -c -off -d e"
  expect problems(text) == [:hedged_restriction]
  expect outline("Off: b") == "-off -b"
}

test "so is one that the source only spoke" {
  expect outline("P: b\nR: c, mas em off. d") == "p b -r -c -mas -em -off -d"
  expect outline("b\n\nc, não me cite") == "b ~c ~nao ~me ~cite"
}

test "unless a mark already says where it begins" {
  expect outline("b em off: [off] c [on] d") == "b em off -c d"
  expect outline("b [off] em off c [on] d") == "b -em -off -c d"
}

test "a mark after the next label doesn't, but one before that label does" {
  (asked, opening, closing, sign) = each(
    (each("em off?", "(pediu off)"), "[off]", "[on]", "-"),
    (each("não me cite", "(anônima)"), "[sem nome]", "[com nome]", "~"),
  )
  above = "[fonte: Ana] R: b {each("", "\nP: c")} {asked}{each("\n", "\n\n", "\n[00:12:30] ")}"
  label = each("P:", "R:")
  expect outline("{above}{label} {opening} d {closing} e").starts_with("{sign}r {sign}b")
  expect problems("{above}{label} {opening} d {closing} e") == [:hedged_restriction]
  expect outline("{above}{opening} {label} d {closing} e").starts_with("r b")
  expect problems("{above}{opening} {label} d {closing} e").is_empty()
}

test "an aside in the middle of such words doesn't hide them" {
  aside = each("[risos]", "[00:12:30]", "[...]")
  expect outline("P: b\nR: c em {aside} off d").ends_with("-off -d")
  expect outline("P: b\nR: c, não me {aside} cite d").ends_with("~cite ~d")
  expect problems("P: b\nR: c em {aside} off d") == [:hedged_restriction]
}

test "every wording that README.md lists is noticed" {
  (spoken, sign) = each(
    (each("em off", "É off", "era off", "foi off", "off the record", "OFF", ", off,"), "-"),
    (
      each(
        "nao me cite",
        "Não me identifique",
        "não cite meu nome",
        "not for attribution",
        "don’t name me",
        "SEM NOME",
        "— unnamed —",
      ),
      "~",
    ),
  )
  listed = outline("P: b\nR: c {spoken} d")
  expect listed.starts_with("p b {sign}r {sign}c ") and listed.ends_with(" {sign}d")
}

test "everyday uses of the same words aren't restrictions" {
  expect problems(each("They laid off ten", "Uma rua sem nome.", "No play-off.", "E depois: nada"))
    .is_empty()
}

test "an agreement without square brackets can't be read" {
  text = `b c (depois 2027-01-06 off: "b")`
  expect outline(text).starts_with("-b -c")
  expect problems(text) == [:unreadable_mark, :hedged_restriction]
}

test "a restriction in a comment counts, whatever else the comment says" {
  expect outline("P: b\nR: (pediu off) c [on] d") == "p b -r -pediu -off -c d"
  expect outline("(off daqui em diante) b") == "-off -daqui -em -diante -b"
  expect outline("b (pediu anonimato) c [com nome] d") == "~b ~pediu ~anonimato ~c d"
}

test "a comment reaches back over the turn or the paragraph in which it begins" {
  expect outline("b\n\n(pediu off) c") == "b -pediu -off -c"
  expect outline("P: b\nR: c (esta\nresposta: off) d") == "p b -r -c -esta -resposta -off -d"
}

test "a comment adds nothing if its restriction is open, or its mark comes next" {
  comment = each("(off daqui em diante)", "(é em off, disse)", "(OFF já)", "(x (y) off z)")
  text = each("b {comment} [off] c [on] d", "b [off] {comment} c [on] d")
  expect outline(text).starts_with("b ") and outline(text).ends_with(" -c d")
  expect problems(text).is_empty()
  expect problems("[fonte: Ana] b (não me cite, quer anonimato) [sem nome] c [com nome]").is_empty()
}

test "a comment gets one warning for each restriction that it adds" {
  expect problems("(é off the record, tudo em off)") == [:hedged_restriction]
  expect problems("[fonte: Ana] (off, anônima e sem nome)")
    == [:hedged_restriction, :hedged_restriction]
  expect outline("b (off e anônima) [off] c [on] d") == "~b ~off ~e ~anonima -c ~d"
}

test "a mark inside a comment closes only what the comment has said so far" {
  expect outline("(off [on] b) c") == "-off b c"
  expect outline("(off [on] b off) c") == "-off -b -off -c"
  expect outline("(anônima [com nome] não me cite) c") == "~anonima ~nao ~me ~cite ~c"
}

test "a comment inside another is a comment too" {
  expect outline("(b (pediu off) c) [off] d [on] e") == "-b -pediu -off -c -d e"
}

test "only whole listed words count, and only after a parenthesis that's open in their paragraph" {
  text = each(
    "(mostra o ofício e o coffee break)",
    "(carta anonimizada)",
    "uma carta anônima (b) pediu off",
    "(b\n\npediu off b)",
    "pediu off (b",
    "1) pediu off (b)",
    `b [depois 2027-01-06 off: "(b"] pediu off c`,
  )
  expect problems(text).is_empty()
}

test "a parenthesis that's never closed counts to the end of its paragraph" {
  text = each(
    "(pediu off\n\nb)",
    "(pediu off b",
    "(b (c)\nd pediu off b",
    `b ( pediu off [depois 2027-01-06 off: "b)"]`,
  )
  expect problems(text) == [:hedged_restriction]
}

test "no opening mark cancels a listed word that follows such a parenthesis" {
  request = each("(pediu off", "(é em off", "(pediu off\n\n", "(c (pediu off)")
  expect outline("R: b {request} [off] d [on] e").starts_with("-r -b")
  expect outline("R: b (c\n\n(pediu off) [off] d [on] e") == "r b c pediu off -d e"
}

test "a request in the fonte mark isn't taken for one of the source's names" {
  expect problems("[fonte: Ana, não me identifique] b") == [:unreadable_mark]
}

test "a mark in the middle of a wording doesn't hide it" {
  expect outline("[off] b, não me [on] cite c").ends_with("~cite ~c")
}

test "every wording protects the words after it, in or around any mark" {
  hint = each(hints.filter(each => not each.must_stand_out))
  parts = hint.phrase.split(' ').map(part => "{part}")
  at = each(1..parts.size)
  mark = each("[fonte: Ana]", "[off] [on]", "[sem nome] [com nome]", `[depois off: "b"]`)
  text = each(
    "[fonte: Ana, {hint.phrase}]",
    "[fonte: Ana ({hint.phrase})]",
    "[depois 6/1/2027 on: \"b\", {hint.phrase}: \"c\"]",
    "{parts[..at].join(" ")} {mark} {parts[at..].join(" ")}",
  )
  notes = notes_of("b {text} c")
  last = notes.transcript.words.last() else panic("it ends with a word")
  is_closed = text.contains(if hint.restriction is :off_record { "[on]" } else { "[com nome]" })
  expect is_closed or notes.standing_of(last).has(hint.restriction)
}

test "an agreement without square brackets is noticed even if it has no colon" {
  text = "R: b c\nP: d\ndepois 6/1/2027 off \"b c\""
  expect outline(text).starts_with("-r -b -c")
  expect problems(text) == [:unreadable_mark]
}

test "depois with a date and terms is noticed, however the three are punctuated" {
  start = each("Depois", "later") + each(" ", ", ", ": ", " — ")
  date = each("6/1/2027", "2027-01-06", "6/1", "6.1.27") + each(" ", ", ", " / ")
  stated = each("off", "not for attribution", "talvez sem nome", "on") + each(`: "b"`, ` "b"`)
  expect problems("b\n\n{start}{date}{stated} c").has(:unreadable_mark)
}

test "depois with only a date, or with other numbers, isn't an agreement" {
  text = each(
    "Depois, 6/1/2027, ele saiu.",
    "Depois, 6/1/2027: [off] b [on]",
    "Later, 1,500 on strike went home.",
    "Later on we left.",
  )
  expect problems(text).is_empty()
}

test "a request in a label is about its own turn, or in a question, the answer above too" {
  above = "{two_sources}João: b\n"
  expect outline("{above}(em off) Marta: c") == "joao b -em -off -marta -c"
  expect outline("{above}Marta (pediu anonimato): c") == "joao b ~marta ~pediu ~anonimato ~c"
  expect outline("{above}Ana (em off): c") == "-joao -b -ana -em -off -c"
}

test "an opening mark cancels it, unless the label's name comes between them" {
  above = "{two_sources}João: b\n"
  expect outline("{above}Ana (em off): [off] c [on] d") == "joao b ana em off -c d"
  expect outline("{above}(em off) [off] Ana: c [on] d") == "joao b em off -ana -c d"
  expect outline("{above}(em off) Ana: [off] c [on] d") == "-joao -b -em -off -ana -c d"
}

test "a doubt in a reporter's turn reaches the answer above it, across the next label" {
  text = "{two_sources}Marta: b\nJoão: c\nAna: Foi em off?\n[00:01] João: [off] d [on] e"
  expect outline(text) == "marta b -joao -c -ana -foi -em -off -00 -01 -joao -d e"
}
