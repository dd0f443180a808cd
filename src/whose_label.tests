// Whose turn a label begins.
import ./cast { ana, marta, one_source, two_sources }
import ./helpers { copy_of, notes_of, problems, said_in, speakers_in }
import ./share
import ./speakers { Speaker }
import ./words

test "a label is any words that all name one speaker, or a role" {
  (name, speaker) = each(
    (
      each(
        "Marta",
        "marta",
        "MARTA DA SILVA",
        "Tita",
        "Marta Silva",
        "Marta (diretora de compras)",
      ),
      Speaker.source(0),
    ),
    (each("João", "Joao Silva", "Pires"), Speaker.source(1)),
    (each("Ana", "Lima", "Repórter", "reporter", "P", "Question"), Speaker.reporter),
  )
  before = each("", "  ", "[00:12:30] ", "(00:12) ", "- ", "00:12:30 ", "0:15 - ", "0:15")
  after = each("", " ", " (00:12:30)", " [risos]")
  text = "{two_sources}P: b.\n{before}{name}{after}: c: d"
  expect speakers_in(text) == [:reporter, speaker]
  expect said_in(text).join(" ") == "b c d"
  expect problems(text).is_empty()
  expect notes_of(text).transcript.turns[1].span.of(text) == "{before}{name}{after}: c: d".trim()
}

test "the speaker is unknown if the label fits several, or is R: among several sources" {
  text = "{two_sources}[repórter: Rui Pires]\n{each("Silva", "Pires", "R", "Answer")}: b"
  expect speakers_in(text) == [:unknown]
  expect said_in(text).join(" ") == "b"
  expect problems(text) == [:unknown_speaker]
  expect speakers_in("{one_source}R: b\nSilva: c") == [:source(0), :source(0)]
  expect speakers_in("{one_source}[repórter: Ana Reis]\nAna: b") == [:reporter]
}

test "so it is if a name is also a role" {
  expect speakers_in("[fonte: Rui, repórter]{ana}\nRepórter: b") == [:unknown]
  expect speakers_in("[fonte: P]{ana}\nP: b") == [:unknown]
  expect speakers_in("{marta}\n[repórter: A]A: b") == [:unknown]
}

test "any other short heading with a capital begins an unknown speaker's answer, and still counts" {
  heading = each("Falante 2", "Ele", "É que ele", "Marta Pires", "Dra. Marta", "Marta (?)")
  text = "{two_sources}Marta: b.\n{each("", "[00:01] ")}{heading}{each("", " (00:02)")}: c"
  expect speakers_in(text) == [:source(0), :unknown]
  expect said_in(text).join(" ") == "b {words.keys(heading).join(" ")} c"
  expect problems(text) == [:unknown_speaker]
}

test "a label's comment may name its own speaker, but not another, even another reporter" {
  (heading, speaker) = each(
    (each("Marta (a Tita, rindo)", "Marta (Silva)", "Marta (três pires)"), Speaker.source(0)),
    (each("Repórter (Rui)", "Ana (a Lima, rindo)"), Speaker.reporter),
    (each("Marta (ou o Silva)", "Ana (para Rui)", "(?) Marta", "marta (?)"), Speaker.unknown),
  )
  expect speakers_in("{two_sources}[repórter: Rui]\n{heading}: b") == [speaker]
  expect speakers_in("{one_source}R (Marta, rindo): b\nR (Ana): c") == [:source(0), :unknown]
}

// The next tests draw their labels from the words of this mark.
const listed =
  "Marta Figueiredo, Tita, Secretaria Municipal de Educação Básica, diretora de compras"

// A part identifies her if it's a name from the first entry, or a whole entry.
table Part   | written: Str                              | identifies: Bool {
  first_name | "Marta"                                   | true
  surname    | "Figueiredo"                              | true
  nickname   | "Tita"                                    | true
  workplace  | "Secretaria Municipal de Educação Básica" | true
  job        | "diretora de compras"                     | true
  office     | "Secretaria"                              | false
  level      | "Municipal"                               | false
  field      | "Educação"                                | false
  stage      | "BÁSICA"                                  | false
}

type Parts = List<Part> where 1 <= it.size <= 5

// She's a source or a reporter, and the label's line follows an answer of João's.
fn compare(parts: [Part], is_source: Bool, is_decorated: Bool = false) {
  (heading, owner) = if is_source {
    ("fonte", Speaker.source(2))
  } else {
    ("repórter", Speaker.reporter)
  }

  name = parts.map(part => part.written).join(" ")
  label = if is_decorated { "0:15 {name} (rindo):" } else { "{name}:" }
  text = "[fonte: João][fonte: Rui]{ana}[{heading}: {listed}]\nTita: b.\nJoão: c.\n{label}"
  is_hers = parts.any(part => part.identifies)

  expected: List<Speaker> = if is_hers { [owner] } else { [:unknown, :source(0)] }
  expect notes_of("{text} d").transcript.turns[2].possible_speakers == expected
  expect problems("{text} d").has(:unknown_speaker) == not is_hers

  withdrawn = copy_of("{text} segredo [depois 6/1/2027 off por João: tudo]")
  expect withdrawn.contains("segredo") == is_hers
  released = copy_of("{text} [off] segredo [on] [depois 6/1/2027 on por Tita: tudo]")
  expect released.contains("segredo") == (is_hers and is_source)
}

test "a label is hers just if it identifies her, and is otherwise an unknown speaker's" (
  parts: Parts,
  is_source: Bool,
  is_decorated: Bool,
) {
  compare(parts, is_source, is_decorated)
}

test "so it is for every label of one part or two" {
  compare(List.filled_by(each(1, 2), _ => each(Part.all)), is_source: each(true, false))
}

test "so it is for a long label that doesn't identify her" {
  compare([Part.office, :level, :field, :stage], each(true, false), each(true, false))
}

test "a label that identifies one speaker, and may be another's too, is neither's" {
  entry = each("Marta Silva", "dona Marta Silva")
  marks = "[fonte: Tita, {entry}][fonte: João Silva]{ana}\n"
  expect problems("{marks}João Silva: b.\n{entry}: c").is_empty()
  expect problems("{marks}Silva: b") == [:unknown_speaker]
}

test "but describing one source by another's name takes neither his label nor his agreements" {
  marks = "[fonte: Marta, assessora de João Pires][fonte: João Pires]{ana}\n"
  text = "{marks}Marta: b.\n{each("João", "João Pires")}: c. [depois 6/1/2027 off por João: tudo]"
  expect problems(text).is_empty()
  expect copy_of(text) == "Marta: b.\n[...]\n"
}

test "a name from an entry that begins in lower case is no label of hers by itself" {
  marks = "[fonte: Tita, dona Marta Figueiredo, advogada da Alfa][fonte: João]{ana}\n"
  (label, speaker) = each(
    (each("Marta", "dona Marta", "Marta Figueiredo", "Alfa"), Speaker.unknown),
    (each("Dona Marta Figueiredo", "dona Tita", "Tita da Alfa"), Speaker.source(0)),
  )
  expect notes_of("{marks}João: b.\n{label}: c").transcript.turns[1].label.speaker == speaker
}

test "an agreement may name her by any of her names, even one that's no label of hers" {
  text = "[fonte: Tita, Marta Silva]{ana}\nAna: b\nTita: c [depois 6/1/2027 off por Marta: tudo]"
  expect copy_of(text) == "Ana: b\n[...]\n"
}

const full_names: List<Text> = [
  "Dra. Maria de Fátima da Silva Souza",
  "dona Lúcia dos Reis e Melo",
  "Sr. Rui J. d'Ávila",
  "Jan van der Berg Dias",
]

test "every way of shortening a name is its speaker's label, if it keeps more than little words" {
  full_name = each(full_names)
  kept = full_name.words().map(word => "{word}").filter(_ => each(true, false))
  has_name =
    kept.any(word => word.size > 2 and word is not "Dra." | "Sr." | "dona" | "dos" | "van" | "der")
  marks = "[fonte: João]{ana}[fonte: {full_name}]\n"
  notes = notes_of("{marks}João: b.\n{kept.join(" ")}: [sem nome] c [com nome]\nAna: João?")

  expect notes.transcript.turns.any(turn => turn.possible_speakers == [:source(1)]) == has_name
  if has_name {
    expect notes.warnings.is_empty()
    expect share.shareable_copy(notes).contains("[nome]")
    expect share.shareable_copy(notes).ends_with("João?\n")
  }
}

test "a little word has to be from her own mark, and doesn't make a label hers by itself" {
  marks = "[fonte: Sr. João dos Reis][fonte: Marta, Secretaria de Educação, sala 2]{ana}\n"
  label =
    each("Marta dos", "Sr. Marta", "Marta 2", "De", "de Educação", "Secretaria de Educação de Reis")
  expect notes_of("{marks}João: b.\n{label}: c").transcript.turns
    .all(turn => turn.label.speaker != :source(1))
}

test "an agreement may shorten her name as a label does" {
  text = "[fonte: Maria de Fátima da Silva]{ana}\nMaria: b [depois 6/1/2027 off por Maria da Silva: tudo]"
  expect problems(text).is_empty()
}
