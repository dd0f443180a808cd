// Which lines of a transcript begin a turn, and which of their words are the label.
import ./cast { joao, marta, one_source, two_sources }
import ./helpers { notes_of, problems, said_in, speakers_in }
import ./speakers { Speaker }

test "a turn begins after a mark on its line, and a mark's colon makes no label" {
  text = "{one_source}[00:01] [off] (risos) Marta [on]: b\nSim [depois 6/1/2027 off: \"b\"]"
  expect notes_of(text).transcript.turns.map(turn => turn.span.of(text).first_bytes(13))
    == ["(risos) Marta"]
}

test "a label's comment is still a comment, and its colon doesn't end the label" {
  (heading, speaker) = each(
    (each("Marta (obs: c)", "(obs: c) Marta", "Marta (obs) da (c) Silva"), Speaker.source(0)),
    (each("Ana (obs: c)", "P (obs: c)"), Speaker.reporter),
  )
  text = "{two_sources}João: b.\n{heading}: d (Ana?): e"
  expect speakers_in(text) == [:source(1), speaker]
  expect said_in(text).join(" ") == "b obs c d ana e"
  expect problems(text).is_empty()
}

test "a line that's no label without its comments is read with them" {
  (line, speaker) = each(
    (each("(Marta): Ele disse: c", "(Marta: c)", "Marta (Tita: c) d"), Speaker.source(0)),
    (each("Marta (obs: c) d", "(Obs: c)", "Marta (obs: c\nd): e"), Speaker.unknown),
  )
  expect speakers_in("{two_sources}João: b.\n{line}") == [:source(1), speaker]
}

test "a time is no word only if it's the line's first, apart from comments, and a label follows" {
  (line, said) = each(
    ("(c) 10:30 Marta: d", "c d"),
    ("10:30 Falante 2: d", "falante 2 d"),
    ("Marta: 10:30 João: d", "10 30 joao d"),
    ("(Marta): 10:30 João: d", "10 30 joao d"),
    ("(Obs: c) 10:30 d", "obs c 10 30 d"),
    ("0:15 Marta 10:30", "marta 10 30"),
    ("0:15: (Marta) (c d e): f", "c d e f"),
  )
  text = "{two_sources}João: b.\n{line}"
  expect speakers_in(text).size == 2
  expect said_in(text).join(" ") == "b {said}"
}

test "no other line begins a turn" {
  line = each(
    "falante 2 (ao fundo): c",
    "João Pires, advogado da Alfa: c",
    "marta? (b): c",
    "(rindo): c",
    "10:30 foi a hora: c",
    "10:30\nde: c",
    "10 Marta: c",
    "10: Marta: c",
    "às 10:30 Marta: c",
    "10:30 falante 2: c",
    "10:30 10:45 Marta: c",
    "Marta (baixa a\nvoz): c",
    "Marta (baixa a voz: c",
    "Marta (baixa a voz) c",
    "ele disse: c",
    "pires: c",
    "Foi o que disse: c",
    "2 vezes: c",
    "Marta\n: c",
    "Marta - c",
  )
  expect speakers_in("{two_sources}João: b.\n{line}") == [:source(1)]
}

test "notes with no reporter have none of these labels" {
  text = "{marta}\n{joao}\nR: b\nMarta: c\nRepórter: d\nFalante 2: e\nP (00:01): f\nP (insiste): g\n00:01 P: h"
  expect speakers_in(text) == [:source(0)]
  expect problems(text) == [:second_source]
}

test "a label's name leaves out its time, comments, asides and marks, and may be disputed" {
  (written, parts, is_disputed) = each(
    (each("0:15Marta", "(obs: c) Marta [risos]", "(Marta)", "Marta (Silva)"), "Marta", false),
    ("- Marta, diretora de compras ", "Marta, diretora de compras", false),
    (each("Marta (c) da [00:01] Silva", "Marta [off] da (c) Silva"), "Marta|da|Silva", false),
    ("Falante 2 (ao fundo)", "Falante 2", false),
    (each("Marta?", "Marta (?)"), "Marta", true),
    ("Dra. Marta (?)", "Dra. Marta", true),
    ("João (ou será a Marta)", "João", true),
  )
  text = "{two_sources}{written}: b: c"
  [turn] = notes_of(text).transcript.turns else panic("there's one label")
  expect turn.label.name.map(part => part.of(text)).join("|") == parts
  expect turn.label.is_disputed == is_disputed
  expect text[turn.label.colon..] == ": b: c"
}
