// Tries agreements that say who made them.
import ./cast { marta, one_source, two_sources }
import ./helpers { copy_of, outline, problems }
import ./warnings { Problem }

test "an agreement may name its source in any way that a label can" {
  by = each(" por", ", POR", " by") + each(" Marta", " marta da silva", " diretora de compras")
  text = "{two_sources}Marta: b c\nJoão: d [depois 6/1/2027 off{by}: \"b\"]"
  expect outline(text) == "marta -b c joao d"
  expect problems(text).is_empty()
}

test "it can't be read unless the name fits just one source, who has an answer" {
  name = each("", "Zé", "Ana", "Silva", "João", "Marta e João", "Marta, sem nome", "Marta talvez")
  text = "{two_sources}Ana: b\nMarta: c [depois 6/1/2027 on por {name}: \"c\"]"
  expect outline(text).starts_with("-ana -b -marta -c")
  expect problems(text).has(:unreadable_mark)
}

test "R: is an answer of the only source, but of neither of two" {
  withdrawal = `R: b [depois 6/1/2027 off por Marta: "b"]`
  expect problems("{one_source}{withdrawal}").is_empty()
  expect problems("{two_sources}{withdrawal}").has(:unreadable_mark)
}

test "nor can it be read in notes that aren't a transcript" {
  expect problems("{marta}\nR: b [depois 6/1/2027 off por Marta: \"b\"]") == [:unreadable_mark]
}

test "a doubt about the name releases nothing" {
  text = "{one_source}Marta: [off] b [on] [depois 6/1/2027 on por Marta{each("?", " (?)")}: tudo]"
  expect outline(text) == "marta -b"
  expect problems(text) == [:hedged_agreement]
}

test "a transcript's agreement is noticed without its brackets, even if it has a name and no date" {
  expect problems("{one_source}Marta: b.\ndepois off por Marta: tudo") == [:unreadable_mark]
  expect problems("{marta}\nR: b.\ndepois off por Marta: tudo").is_empty()
  expect problems("{one_source}Marta: Later on by email.{each("", "\nAna: b")}").is_empty()
}

const all_off = "b\nAna: c?\nMarta: d.\nJoão: e.\nR: f.\nFalante 3: g.\nMarta: h. [on]\n"

fn free_words(text: Str) -> Text {
  outline(text)
    .words()
    .filter(word => word.size == 1 and word != "r")
    .map(word => "{word}")
    .join(" ")
}

test "among several sources, a release frees only its own source's answers" {
  text = "{two_sources}[off] {all_off}"
  whole = each("tudo", `"b" até "h"`)
  expect free_words("{text}[depois 6/1/2027 on por Marta: {whole}]") == "d h"
  expect free_words("{text}[depois 6/1/2027 on por João: {whole}]") == "e"
  expect free_words(text + `[depois 6/1/2027 on por Marta: "c d e"]`) == "d"
  expect free_words(text + `[depois 6/1/2027 on por Marta: resposta "h"]`) == "h"
}

test "it warns if it has no name, or none of its passage is that source's" {
  (rest, problem) = each(
    (each("on: tudo", `on: "d"`), Problem.release_by_nobody),
    (
      "on por Marta: {each(`"b"`, `"c"`, `resposta "e"`, `"f"`, `"g"`)}",
      Problem.release_of_other_speaker,
    ),
  )
  text = "{two_sources}[off] {all_off}[depois 6/1/2027 {rest}]"
  expect free_words(text) == ""
  expect problems(text) == [:unknown_speaker, :unknown_speaker, problem]
  expect problem.message.contains("speaker")
}

test "so it does if that source's only answer is below it" {
  text = "{two_sources}[off] João: b [depois 6/1/2027 on por Marta: tudo]\nMarta: c [on]"
  expect free_words(text) == ""
  expect problems(text) == [:release_of_other_speaker]
}

test "the only source's release frees all but unknown speakers' answers" {
  text = "{one_source}[off] {all_off}[depois 6/1/2027 on{each("", " por Marta")}: tudo]"
  expect free_words(text) == "b c d f h"
}

test "a name that may be a wrapped word doesn't hand one source's words to another" {
  text = "{two_sources}Marta: [off] b.\n{each("João", "Falante 3")}: cc\nmarta: d [on]"
  expect free_words("{text} [depois 6/1/2027 on por Marta: tudo]") == "b"
  expect free_words("{text} [depois 6/1/2027 on por Marta: tudo]".replace("cc", "cc.")) == "b d"
}

test "a request below a release stops it only if it's about words that it would free" {
  interview = "{two_sources}[off] Marta: b\nJoão: c [on]\n"
  expect free_words("{interview}[depois 6/1/2027 on por Marta: tudo] (pediu off)") == "b"
  expect free_words("{interview}[depois 6/1/2027 on por João: tudo] (pediu off)") == ""
  expect problems("{interview}[depois 6/1/2027 on por João: tudo] (off)").has(:undoes_mark_below)
}

const open_interview = "{two_sources}b\nAna: c?\nMarta: d.\nJoão: e.\nR: f.\nAna: g?\nEle: h.\n"

test "a source's restriction of everything covers their answers and every unknown speaker's" {
  expect free_words("{open_interview}[depois 6/1/2027 sem nome por Marta: tudo]") == "b c e g"
  expect free_words("{open_interview}[depois 6/1/2027 off por Marta: tudo]") == "c e g"
  expect free_words("{open_interview}[depois off? por João: tudo]") == "c d g"
  expect free_words("{one_source}[depois 6/1/2027 off por Marta: tudo] b\nAna: c\nR: d") == "c"
}

test "it doesn't end at a line that may be wrapped" {
  text = "{two_sources}Marta: b\n{each("joão", "ana")}: c.\nJoão: d"
  expect free_words("{text} [depois 6/1/2027 off por Marta: tudo]") == "d"
}

test "it leaves no gap above the first label if nothing is said there" {
  text = "{one_source}\nAna: b\nMarta: c\n[depois 6/1/2027 off por Marta: tudo]"
  expect copy_of(text) == "Ana: b\n[...]\n"
}

test "any other restriction covers its passage, whoever speaks" {
  expect free_words(open_interview + `[depois 6/1/2027 off por Marta: "c" até "e"]`) == "b f g h"
  expect free_words(open_interview + `[depois 6/1/2027 off por Marta: resposta "e"]`)
    == "b c d f g h"
  rest = each(": tudo", ` por Marta: "z"`, " por Marta?: tudo")
  expect free_words("{open_interview}[depois 6/1/2027 off{rest}]") == ""
}

test "each half of a pair follows its own rule" {
  text = "{two_sources}[off] Ana: b\nMarta: c\nR: d\nJoão: e [on]"
  expect outline("{text} [depois 6/1/2027 on, sem nome por Marta: tudo]")
    == "-ana -b ~marta ~c -r -d -joao -e"
  expect outline("{open_interview}[depois 6/1/2027 on, sem nome: tudo]").starts_with("~b ~ana ~c")
}
