// Tries agreements that say who made them.
import ./helpers { outline, problems }

const marta = "[fonte: Marta Silva, diretora de compras]\n"
const joao = "[fonte: João Silva]\n"
const ana = "[repórter: Ana Lima]\n"

test "an agreement may name its source in any way that a label can" {
  by = each(" por", ", POR", " by") + each(" Marta", " marta silva", " diretora de compras")
  text = "{marta}{joao}{ana}Marta: b c\nJoão: d [depois 6/1/2027 off{by}: \"b\"]"
  expect outline(text) == "marta -b c joao d"
  expect problems(text).is_empty()
}

test "it can't be read unless the name fits just one source, who has an answer" {
  name = each("", "Zé", "Ana", "Silva", "João", "Marta e João", "Marta, sem nome", "Marta talvez")
  text = "{marta}{joao}{ana}Ana: b\nMarta: c [depois 6/1/2027 on por {name}: \"c\"]"
  expect outline(text).starts_with("-ana -b -marta -c")
  expect problems(text).has(:unreadable_mark)
}

test "R: is an answer of the only source, but of neither of two" {
  withdrawal = `R: b [depois 6/1/2027 off por Marta: "b"]`
  expect problems("{marta}{ana}{withdrawal}").is_empty()
  expect problems("{marta}{joao}{ana}{withdrawal}").has(:unreadable_mark)
}

test "nor can it be read in notes that aren't a transcript" {
  expect problems(marta + `R: b [depois 6/1/2027 off por Marta: "b"]`) == [:unreadable_mark]
}

test "a doubt about the name releases nothing" {
  text = "{marta}{ana}Marta: [off] b [on] [depois 6/1/2027 on por Marta{each("?", " (?)")}: tudo]"
  expect outline(text) == "marta -b"
  expect problems(text) == [:hedged_agreement]
}

test "a transcript's agreement is noticed without its brackets, even if it has a name and no date" {
  expect problems("{marta}{ana}Marta: b.\ndepois off por Marta: tudo") == [:unreadable_mark]
  expect problems("{marta}R: b.\ndepois off por Marta: tudo").is_empty()
  expect problems("{marta}{ana}Marta: Later on by email.{each("", "\nAna: b")}").is_empty()
}
