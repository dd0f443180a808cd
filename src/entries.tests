// Whatever else a [fonte] mark has, and in whatever order, each of its entries is protected.
import ./cast { joao, marta }
import ./drafts { Draft }
import ./findings
import ./helpers { notes_of, outline, problems, speakers_in }
import ./share

// `name` is how a text would refer to the source by that entry.
table Entry | written: Str            | name: Str {
  full_name | "Marta Figueiredo"      | "Figueiredo"
  titled    | "dona Lúcia Reis"       | "Lúcia Reis"
  nickname  | "a Tita"                | "Tita"
  alias     | "conhecida como Zefa"   | "ZEFA"
  employer  | "advogado da Alfa"      | "Alfa"
  workplace | "Secretaria de Obras"   | "Obras"
  numbered  | "2ª Vara Cível"         | "Cível"
  job       | "diretora de compras"   | "diretora de compras"
  former    | "ex-vereadora de Ipirá" | "Ipirá"
}

table Separator | written: Str {
  comma         | ", "
  semicolon     | ";"
  opening       | " ("
  closing       | ") "
  line_feed     | "\n"
  windows       | "\r\n  "
  bare_return   | "\r"
  unicode_line  | "\u{2028}"
  hyphen        | " - "
  en_dash       | "  – "
  em_dash       | "\u{a0}—\u{a0}"
  slash         | " / "
  bar           | "\t| "
}

// Each entry is followed by its separator.
type Listed = List<(Entry, Separator)> where 1 <= it.size <= 5

fn expect_protected(listed: [(Entry, Separator)]) {
  mark = listed.map(((entry, separator)) => "{entry.written}{separator.written}").join("")
  for (entry, _) in listed {
    notes = notes_of("[fonte: {mark}]\nP: E {entry.name}?\nR: [sem nome] b c d e")
    expect share.shareable_copy(notes).starts_with("P: E [nome]?\n")
    expect findings.find(Draft("b c d e, diz {entry.name}."), notes, 4).size == 1
  }
}

test "every entry's name is hidden and reported" (listed: Listed) { expect_protected(listed) }

test "so it is for every two entries" {
  expect_protected([(each(Entry.all), each(Separator.all)), (each(Entry.all), Separator.comma)])
}

test "a mark gives the same names whatever separates its entries, or comes before the first" (
  lead: Separator?,
  listed: Listed,
) {
  mark = listed.map(((entry, separator)) => "{entry.written}{separator.written}").join("")
  with_commas = listed.map(((entry, _)) => "{entry.written}").join(", ")
  expect parse("fonte:{lead?.written else ""}{mark}") == parse("fonte: {with_commas}")
}

test "a dash, a slash or a bar separates nothing without a space on each side" {
  symbol = each("-", "–", "—", "/", "|")
  joint = each("{symbol}", " {symbol}", "{symbol} ")
  expect parse("fonte: Marta, ex{joint}vereadora") == parse("fonte: Marta, ex vereadora")
}

test "a reporter's mark is written as a source's is, wherever it stands, and isn't shown" {
  mark = "[{each("repórter", "REPÓRTER", "repo\u{301}rter", " Reporter ")}: Ana Lima, Aninha]"
  text = each("{mark}{marta}\n{joao}\nAninha: b", "{marta}\nAninha: b {joao}\n{mark}")
  expect speakers_in(text) == [:reporter]
  expect outline(text) == "aninha b"
  expect problems(text).is_empty()
}

test "one that gives no name, or hides a restriction, can't be read" {
  expect problems(
    each("[repórter]", "[repórter: ?]", "[repórter?: Ana]", "[repórter: Ana, em off]")
  ) == [:unreadable_mark]
}

test "a mark that gives no name, or hides a restriction, isn't accepted" {
  expect parse(each("fonte", "fonte: ?", "nota: Ana", "fonte: Ana, em off", "fonte: Ana (anônima)"))
    is none
}
