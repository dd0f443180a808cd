import ./cast { ana, joao, marta, one_source, two_sources }
import ./helpers { notes_of, outline, problems, said_in }

fn speakers_in(text: Str) -> List<Speaker> {
  notes_of(text).transcript.turns.map(turn => turn.label.speaker)
}

test "a reporter's mark is written as a source's is, wherever it stands, and isn't shown" {
  mark = "[{each("repórter", "REPÓRTER", "repo\u{301}rter", " Reporter ")}: Ana Lima, Aninha]"
  text = each("{mark}{marta}\n{joao}\nAninha: b", "{marta}\nAninha: b {joao}\n{mark}")
  expect speakers_in(text) == [:reporter]
  expect outline(text) == "aninha b"
  expect problems(text).is_empty()
}

test "one that gives no name, or hides a restriction, can't be read" {
  expect problems(
    each("[repórter]", "[repórter: ?]", "[repórter?: Ana]", "[repórter: Ana, em off]")
  ) == [:unreadable_mark]
}

test "a label is any words that all name one speaker, or a role" {
  (name, speaker) = each(
    (
      each(
        "Marta",
        "marta",
        "MARTA DA SILVA",
        "Tita",
        "Marta Silva",
        "Marta (diretora de compras)",
      ),
      Speaker.source(0),
    ),
    (each("João", "Joao Silva", "Pires"), Speaker.source(1)),
    (each("Ana", "Lima", "Repórter", "reporter", "P", "Question"), Speaker.reporter),
  )
  before = each("", "  ", "[00:12:30] ", "(00:12) ", "- ", "00:12:30 ", "0:15 - ", "0:15")
  after = each("", " ", " (00:12:30)", " [risos]")
  text = "{two_sources}P: b.\n{before}{name}{after}: c: d"
  expect speakers_in(text) == [:reporter, speaker]
  expect said_in(text).join(" ") == "b c d"
  expect problems(text).is_empty()
  expect notes_of(text).transcript.turns[1].span.of(text) == "{before}{name}{after}: c: d".trim()
}

test "a turn begins after a mark on its line, and a mark's colon makes no label" {
  text = "{one_source}[00:01] [off] (risos) Marta [on]: b\nSim [depois 6/1/2027 off: \"b\"]"
  expect notes_of(text).transcript.turns.map(turn => turn.span.of(text).first_bytes(13))
    == ["(risos) Marta"]
}

test "the speaker is unknown if the label fits several, or is R: among several sources" {
  text = "{two_sources}[repórter: Rui Pires]\n{each("Silva", "Pires", "R", "Answer")}: b"
  expect speakers_in(text) == [:unknown]
  expect said_in(text).join(" ") == "b"
  expect problems(text) == [:unknown_speaker]
  expect speakers_in("{one_source}R: b\nSilva: c") == [:source(0), :source(0)]
  expect speakers_in("{one_source}[repórter: Ana Reis]\nAna: b") == [:reporter]
}

test "so it is if a name is also a role" {
  expect speakers_in("[fonte: Rui, repórter]{ana}\nRepórter: b") == [:unknown]
  expect speakers_in("[fonte: P]{ana}\nP: b") == [:unknown]
  expect speakers_in("{marta}\n[repórter: A]A: b") == [:unknown]
}

test "any other short heading with a capital begins an unknown speaker's answer, and still counts" {
  heading = each("Falante 2", "Ele", "É que ele", "Marta Pires", "Dra. Marta", "Marta (?)")
  text = "{two_sources}Marta: b.\n{each("", "[00:01] ")}{heading}{each("", " (00:02)")}: c"
  expect speakers_in(text) == [:source(0), :unknown]
  expect said_in(text).join(" ") == "b {words.keys(heading).join(" ")} c"
  expect problems(text) == [:unknown_speaker]
}

test "a label's comment is still a comment, and its colon doesn't end the label" {
  (heading, speaker) = each(
    (each("Marta (obs: c)", "(obs: c) Marta", "Marta (obs) da (c) Silva"), Speaker.source(0)),
    (each("Ana (obs: c)", "P (obs: c)"), Speaker.reporter),
  )
  text = "{two_sources}João: b.\n{heading}: d (Ana?): e"
  expect speakers_in(text) == [:source(1), speaker]
  expect said_in(text).join(" ") == "b obs c d ana e"
  expect problems(text).is_empty()
}

test "it may name its own speaker, but not another, even another reporter" {
  (heading, speaker) = each(
    (each("Marta (a Tita, rindo)", "Marta (Silva)", "Marta (três pires)"), Speaker.source(0)),
    (each("Repórter (Rui)", "Ana (a Lima, rindo)"), Speaker.reporter),
    (each("Marta (ou o Silva)", "Ana (para Rui)", "(?) Marta", "marta (?)"), Speaker.unknown),
  )
  expect speakers_in("{two_sources}[repórter: Rui]\n{heading}: b") == [speaker]
  expect speakers_in("{one_source}R (Marta, rindo): b\nR (Ana): c") == [:source(0), :unknown]
}

test "a line that's no label without its comments is read with them" {
  (line, speaker) = each(
    (each("(Marta): Ele disse: c", "(Marta: c)", "Marta (Tita: c) d"), Speaker.source(0)),
    (each("Marta (obs: c) d", "(Obs: c)", "Marta (obs: c\nd): e"), Speaker.unknown),
  )
  expect speakers_in("{two_sources}João: b.\n{line}") == [:source(1), speaker]
}

test "a time is no word only if it's the line's first, apart from comments, and a label follows" {
  (line, said) = each(
    ("(c) 10:30 Marta: d", "c d"),
    ("10:30 Falante 2: d", "falante 2 d"),
    ("Marta: 10:30 João: d", "10 30 joao d"),
    ("(Marta): 10:30 João: d", "10 30 joao d"),
    ("(Obs: c) 10:30 d", "obs c 10 30 d"),
    ("0:15 Marta 10:30", "marta 10 30"),
    ("0:15: (Marta) (c d e): f", "c d e f"),
  )
  text = "{two_sources}João: b.\n{line}"
  expect speakers_in(text).size == 2
  expect said_in(text).join(" ") == "b {said}"
}

test "a request in a label is about its own turn, or in a question, the answer above too" {
  above = "{two_sources}João: b\n"
  expect outline("{above}(em off) Marta: c") == "joao b -em -off -marta -c"
  expect outline("{above}Marta (pediu anonimato): c") == "joao b ~marta ~pediu ~anonimato ~c"
  expect outline("{above}Ana (em off): c") == "-joao -b -ana -em -off -c"
}

test "an opening mark cancels it, unless the label's name comes between them" {
  above = "{two_sources}João: b\n"
  expect outline("{above}Ana (em off): [off] c [on] d") == "joao b ana em off -c d"
  expect outline("{above}(em off) [off] Ana: c [on] d") == "joao b em off -ana -c d"
  expect outline("{above}(em off) Ana: [off] c [on] d") == "-joao -b -em -off -ana -c d"
}

test "no other line begins a turn" {
  line = each(
    "falante 2 (ao fundo): c",
    "João Pires, advogado da Alfa: c",
    "marta? (b): c",
    "(rindo): c",
    "10:30 foi a hora: c",
    "10:30\nde: c",
    "10 Marta: c",
    "10: Marta: c",
    "às 10:30 Marta: c",
    "10:30 falante 2: c",
    "10:30 10:45 Marta: c",
    "Marta (baixa a\nvoz): c",
    "Marta (baixa a voz: c",
    "Marta (baixa a voz) c",
    "ele disse: c",
    "pires: c",
    "Foi o que disse: c",
    "2 vezes: c",
    "Marta\n: c",
    "Marta - c",
  )
  expect speakers_in("{two_sources}João: b.\n{line}") == [:source(1)]
}

test "notes with no reporter have none of these labels" {
  text = "{marta}\n{joao}\nR: b\nMarta: c\nRepórter: d\nFalante 2: e\nP (00:01): f\nP (insiste): g\n00:01 P: h"
  expect speakers_in(text) == [:source(0)]
  expect problems(text) == [:second_source]
}

test "a line that may be wrapped ends a release of an answer, but not a restriction" {
  line = each("Ele disse", "marta", "joão", "diretora de compras", "repórter")
  above = "{marta}\n[repórter: João]\nJoão: b?\nMarta:"
  withdrawal = `[depois 6/1/2027 off: resposta "c"]`
  release = `[depois 6/1/2027 on: resposta "c"]`
  expect outline("{above} c\n{line}: d\nJoão: e {withdrawal}").ends_with("-d joao e")
  expect outline("{above} c\n{line}: d [off?]").starts_with("joao b -marta -c")
  released = outline("{above} [off] c\n{line}: d [on] {release}")
  expect released.starts_with("joao b marta c -") and released.ends_with(" -d")
}

test "an unknown speaker's answer can be withdrawn even if it's the first turn" {
  rest = "Falante 2: c\nAna: d" + `[depois 6/1/2027 off: resposta "c"]`
  expect outline("{one_source}{rest}") == "-falante -2 -c ana d"
  expect outline("{one_source}b\n\n{rest}") == "b -falante -2 -c ana d"
  expect outline("{one_source}b\n{rest}") == "-b -falante -2 -c ana d"
}

test "a doubt in a reporter's turn reaches the answer above it, across the next label" {
  text = "{two_sources}Marta: b\nJoão: c\nAna: Foi em off?\n[00:01] João: [off] d [on] e"
  expect outline(text) == "marta b -joao -c -ana -foi -em -off -00 -01 -joao -d e"
}

test "a label's name leaves out its time, comments, asides and marks, and may be disputed" {
  (written, parts, is_disputed) = each(
    (each("0:15Marta", "(obs: c) Marta [risos]", "(Marta)", "Marta (Silva)"), "Marta", false),
    ("- Marta, diretora de compras ", "Marta, diretora de compras", false),
    (each("Marta (c) da [00:01] Silva", "Marta [off] da (c) Silva"), "Marta|da|Silva", false),
    ("Falante 2 (ao fundo)", "Falante 2", false),
    (each("Marta?", "Marta (?)"), "Marta", true),
    ("Dra. Marta (?)", "Dra. Marta", true),
    ("João (ou será a Marta)", "João", true),
  )
  text = "{two_sources}{written}: b: c"
  [turn] = notes_of(text).transcript.turns else panic("there's one label")
  expect turn.label.name.map(part => part.of(text)).join("|") == parts
  expect turn.label.is_disputed == is_disputed
  expect text[turn.label.colon..] == ": b: c"
}
