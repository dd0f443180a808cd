// Wherever an editor wraps a sentence, its words keep the protection that they have on one line.
import ./cast { marta, one_source }
import ./drafts { Draft }
import ./findings
import ./helpers { notes_of, outline, problems }

const label_words: List<Text> = ["pergunta", "resposta", "question", "answer"]

// A test that calls this runs for every choice of the spaces at which to wrap.
fn wrapped(sentence: Str) -> Text {
  sentence.split(' ').map(word => "{each(" ", "\n")}{word}").join("")
}

test "wrapping an answer takes no protection away" {
  sentence = "b, {each(label_words)}: c {each(label_words)}: d"
  ending = each(
    `[depois 6/1/2027 off: resposta "b"]`,
    `[depois 6/1/2027 sem nome: resposta "d"]`,
    "[off?]",
    "(pediu anonimato)",
    "\nP: [off?]",
    `[on] [depois 6/1/2027 on: resposta "c"]`,
  )
  before = "R: c d\nP: e\nR:"
  on_one_line = outline("{before} {sentence} {ending}").words().map(word => "{word}")
  for index, word in outline("{before}{wrapped(sentence)} {ending}").words() {
    expect word == on_one_line[index] or word[0] is '-' | '~'
  }
}

test "nor does wrapping a question that has a doubt, or one above it" {
  question = "P:{wrapped("c {each(label_words)}: d")} {each("", "\nP: e")} [off?]"
  expect outline("P: e\nR: b\n{question}").starts_with("p e -r -b -p -c")
}

test "a doubt in a question reaches an answer whose label may be a wrapped word" {
  expect outline("P: b\nresposta: c\nP: d [off?]") == "p b -resposta -c -p -d"
}

test "wrapping a restricted sentence doesn't hide a run" {
  sentence = "b {each(label_words)}: c d"
  notes = notes_of("R: [off] e{wrapped(sentence)} f [on]")
  expect findings.find(Draft(sentence), notes, 4).size == 1
}

test "wrapping a question doesn't let it excuse a run" {
  notes = notes_of("P:{wrapped("b {each(label_words)}: c d")} e f g?\nR: [off] d e f g [on]")
  expect findings.find(Draft("c d e f g"), notes, 4).size == 1
}

test "a label is certain if it has a capital, is one letter, or follows a full stop or a blank line" {
  (gap, label) = each(("\n", "Pergunta"), ("\n", "p"), (".\n", "pergunta"), ("\n\n", "pergunta"))
  text = "R: b{gap}{label}: c [depois 6/1/2027 off: resposta \"b\"]"
  expect outline(text) == "-r -b {label.lower_ascii()} c"
  expect problems(text).is_empty()
}

test "words that may be in another answer, below a doubtful label, release nothing" {
  text = "R: [off] b\npergunta: c.\nR: c d [on] [depois 6/1/2027 on: resposta \"c\"]"
  expect outline(text) == "r -b -pergunta -c -r -c -d"
  expect problems(text) == [:ambiguous_release]
}

test "a line that may be wrapped ends a release of an answer, but not a restriction" {
  line = each("Ele disse", "marta", "joão", "diretora de compras", "repórter")
  above = "{marta}\n[repórter: João]\nJoão: b?\nMarta:"
  withdrawal = `[depois 6/1/2027 off: resposta "c"]`
  release = `[depois 6/1/2027 on: resposta "c"]`
  expect outline("{above} c\n{line}: d\nJoão: e {withdrawal}").ends_with("-d joao e")
  expect outline("{above} c\n{line}: d [off?]").starts_with("joao b -marta -c")
  released = outline("{above} [off] c\n{line}: d [on] {release}")
  expect released.starts_with("joao b marta c -") and released.ends_with(" -d")
}

test "an unknown speaker's answer can be withdrawn even if it's the first turn" {
  rest = "Falante 2: c\nAna: d" + `[depois 6/1/2027 off: resposta "c"]`
  expect outline("{one_source}{rest}") == "-falante -2 -c ana d"
  expect outline("{one_source}b\n\n{rest}") == "b -falante -2 -c ana d"
  expect outline("{one_source}b\n{rest}") == "-b -falante -2 -c ana d"
}
