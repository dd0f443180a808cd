import ./cast { marta, one_source, two_sources }
import ./helpers { copy_of, problems }

test "what's off the record leaves only a gap" {
  expect copy_of("") == ""
  expect copy_of("Oi [risos]. [off] Foi ele. [on] Tchau.") == "Oi [risos]. [...] Tchau.\n"
  expect copy_of("Oi. [off] Foi\n\n[sem nome] ele.") == "Oi. [...]\n"
  expect copy_of("Oi. [off: foi ele] Tchau.") == "[...]\n"
}

test "a withdrawal doesn't give away the words that it quotes" {
  expect copy_of("Oi. Foi ele. Tchau.\n[depois 2027-01-06 off: \"Foi ele\"]\n")
    == "Oi. [...] Tchau.\n"
}

test "a released sentence appears, until it's withdrawn again" {
  released = `[off] Foi ele. Eu vi. Juro. [on] [depois 2027-01-06 on: "Eu vi"]`
  expect copy_of(released) == "[...] Eu vi. [...]\n"
  expect copy_of(released + `[depois 2027-01-07 off: "Eu vi"]`) == "[...]\n"
}

test "what's not for attribution stays, and says so" {
  expect copy_of(`Oi. Eu vi. Tchau. [depois 2027-01-06 sem nome: "eu vi"]`)
    == "Oi. [sem nome] Eu vi. [com nome] Tchau.\n"
}

test "the name is hidden throughout while anything is not for attribution" {
  text = "[fonte: Ana Reis] Ana, tudo bem? [sem nome] Eu, Ana Reis, vi. [com nome]"
  expect copy_of(text) == "[nome], tudo bem? [sem nome] Eu, [nome], vi. [com nome]\n"
  expect copy_of(text + `[depois 2027-01-06 com nome: "eu" até "vi"]`)
    == "Ana, tudo bem? Eu, Ana Reis, vi.\n"
}

test "it's hidden even if all that's not for attribution is also off the record" {
  expect copy_of("[fonte: Ana] Oi, Ana. [off, sem nome] Eu vi.") == "Oi, [nome]. [...]\n"
}

test "the reporter is told when it isn't clear whose name to hide" {
  expect problems("[sem nome] b [com nome]") == [:no_name_to_hide]
  expect problems("[fonte: Ana] b [fonte: Rui] c") == [:second_source]
}

test "a description is hidden even if an aside interrupts it" {
  expect copy_of("[fonte: Ana, diretora de compras] [sem nome] Sou diretora de [00:12:30] compras.")
    == "[sem nome] Sou [nome]. [com nome]\n"
}

test "a description is hidden even if the terms change in the middle of it" {
  text = `[fonte: Ana, diretora de compras] Sou diretora de compras e vi.`
  expect copy_of(text + `[depois 6/1/2027 sem nome: "compras e vi"]`)
    == "Sou [nome] [sem nome] [nome] e vi. [com nome]\n"
}

test "hiding two names doesn't remove what's between them" {
  expect copy_of("[fonte: Ana] [sem nome] Obrigado, Ana.\n\nAna: De nada.")
    == "[sem nome] Obrigado, [nome].\n\n[nome]: De nada. [com nome]\n"
}

test "wherever the terms change, the copy loses each name and keeps all else" {
  pieces: List<Text> = ["b", "diretora", "de", "compras.", "Ana,", "Ana", "c"]
  var text = "[fonte: Ana, diretora de compras] [sem nome] d [com nome]"
  for piece in pieces {
    text.add(" {piece}{each("", " [sem nome][com nome]", " [off] x [on]")}")
  }

  shown = copy_of(text).words().map(word => "{word}").filter(word => word != "[...]")
  expect shown.filter(word => word != "[nome]").join(" ")
    == "[sem nome] d [com nome] b [nome]. [nome], c"
}

test "in a transcript, a gap just before a turn ends its line" {
  withdrawn = each(
    "[off] Marta: b\n[on] ",
    "[off] Marta: b\n[on]",
    "[off] Marta: b\n[on] [fonte: Rui] ",
    "[off] Marta: b [on]\n",
    `Marta: b [depois 6/1/2027 off: resposta "b"]` + "\n",
  )
  turn = each("Ana: c", "[00:12:30] Ana: c", "- P: c")
  expect copy_of("{one_source}{withdrawn}{turn}") == "[...]\n{turn}\n"
}

test "so it does before a turn that's not for attribution" {
  expect copy_of("{one_source}[off] Ana: b\n[on, sem nome] Marta: c")
    == "[...]\n[sem nome] [nome]: c [com nome]\n"
}

test "so does the notes' own [...], unless it's not for attribution or is inside a hidden name" {
  (body, shared) = each(
    ("[...] [off][on] Ana: c", "[...]\nAna: c"),
    ("[sem nome] [...] [com nome] Ana: c", "[sem nome] [...] [com nome] Ana: c"),
    (
      "[sem nome] b [com nome] diretora de\n[...] [off][on] (compras x) Marta: c",
      "[sem nome] b [com nome] [nome] [nome] x) [nome]: c",
    ),
  )
  expect copy_of(one_source + body) == "{shared}\n"
}

test "a gap within a turn doesn't, and nor does any in other notes" {
  expect copy_of("{one_source}Marta: [off] b\n[on] c\nAna: d") == "Marta: [...] c\nAna: d\n"
  expect copy_of("{marta}\n[off] R: b\n[on] P: c") == "[...] P: c\n"
}

const roll_call = "{two_sources}Com Marta e João.\nAna: b\nMarta: c\nJoão: d\nR: e\nAna: f"

test "words that are not for attribution hide the names of whoever may have said them" {
  (quoted, heading) = each(
    ("c", "Com [nome] e João."),
    ("d", "Com Marta e [nome]."),
    (each("b", "c d", "e f"), "Com [nome] e [nome]."),
  )
  shared = copy_of("{roll_call} [depois 6/1/2027 sem nome: \"{quoted}\"]")
  expect shared.starts_with(heading)
  expect shared.contains("Marta:") == heading.contains("Marta")
  expect shared.contains("João:") == heading.contains("João")
  expect shared.contains("Ana:")
}

test "words above the first label, or from an unknown speaker, hide every source's" {
  shared = copy_of(each("[sem nome] g [com nome]\n{roll_call}", "{roll_call}\nR: [sem nome] g"))
  expect not shared.contains("Marta") and not shared.contains("João")
}

test "a label that's not for attribution hides no name by itself" {
  expect copy_of("{two_sources}Marta: [sem nome] b\n[00:01] João: [com nome] c")
    == "[nome]: [sem nome] b\n[00:01] João: [com nome] c\n"
}

test "words below a name that may be a wrapped word protect both sources" {
  expect copy_of("{two_sources}João: b\nmarta: [sem nome] c")
    == "[nome]: b\n[nome]: [sem nome] c [com nome]\n"
}

test "a protected name is hidden even if it touches its label's time" {
  time = each("0:15", "(rindo) 00:12:30", "0:15\u{200b}")
  (label, hidden) = each(
    (each("Marta", "MARTA DA SILVA", "marta", "diretora de compras"), "[nome]"),
    ("Marta (?)", "[nome] (?)"),
    ("João", "João"),
  )
  expect copy_of("{two_sources}Marta: [sem nome] b [com nome]\n{time}{label}: c")
    == "[nome]: [sem nome] b [com nome]\n{time}{hidden}: c\n"
}

test "a name that touches any other digits is part of another word" {
  expect copy_of("{two_sources}Marta: [sem nome] 0:15Marta b")
    == "[nome]: [sem nome] 0:15Marta b [com nome]\n"
  expect copy_of("{marta}\n0:15Marta: [sem nome] b") == "0:15Marta: [sem nome] b [com nome]\n"
}

test "hiding a name that runs into a label, or out of one, leaves its line and its colon" {
  (said, hidden) = each(
    ("Ana: E você, Marta?\n[00:01] da Silva:", "Ana: E você, [nome]?\n[00:01] [nome]:"),
    ("Marta: da Silva.", "[nome]: [nome]."),
  )
  expect copy_of("{two_sources}{said} [sem nome] b") == "{hidden} [sem nome] b [com nome]\n"
}
