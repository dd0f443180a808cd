import ./cast { two_sources }
import ./helpers { copy_of }

// Returns the copy of `body`, after the answer that's above it.
fn copy_below(body: Str) -> Text {
  copy_of("{two_sources}João: b.{body}").trim_prefix("João: b.").trim_suffix("\n")
}

test "a caption has the name or role as its label writes it, and nothing else of the label" {
  (label, name) = each(
    (each("0:15Marta", "[00:01] - (obs: x) Marta (x) ", "(Marta)", "Marta (Silva)"), "Marta"),
    (each("Marta da Silva", "Marta (x) da [risos] Silva"), "Marta da Silva"),
    ("Marta, diretora de compras", "Marta, diretora de compras"),
    ("Repórter (x)", "Repórter"),
    ("R", "R"),
    ("Silva", "Silva"),
  )
  expect copy_below(" [off]\n{label}: x [on] c") == " [...]\n{name}: [...] c"
}

test "a name that may be speech, or that's disputed, isn't given away" {
  label = each("Falante 2", "Ele roubou", "0:15Ele", "Marta (?)", "João (ou será a Marta)", "marta")
  expect copy_below(" [off] x\n{label}: x [on] c") == " [...]\n[desconhecido]: [...] c"
  expect copy_below(" [off] x\n{label}: [on] c") == " [...]\n[desconhecido]: c"
}

test "a gap stays above the turn if anything is withheld there, even whitespace" {
  expect copy_below("\n[off]Marta: x [on] c") == "\nMarta: [...] c"
  expect copy_below("\n[off] Marta: x [on] c") == "\n[...]\nMarta: [...] c"
  expect copy_below("\n[off]Ana: x\nMarta: x [on] c") == "\n[...]\nMarta: [...] c"
}

test "no gap follows the colon if only whitespace is withheld there" {
  blank = each("", " ", "\u{a0}\n\n", " [fonte: Rui] ", " [on][off] ")
  expect copy_below("\n[off]Marta (x):{blank}[on] c") == "\nMarta: c"
  expect copy_below("\n[off]Marta: {each("-", "[risos]", "[on] [off] x")} [on] c")
    == "\nMarta: [...] c"
}

test "a caption begins its turn, above any asides that come before the words" {
  expect copy_below("\n[off]Marta: x [on] [risos] [off] x [on] c")
    == "\nMarta: [...] [risos] [...] c"
}

test "a caption adds no blank line, whatever ends the one above" {
  end = each("\r\n", "\r", "\u{2028}", "\n  ")
  expect copy_below("{end}[off]Marta: x [on] c") == "{end}Marta: [...] c"
}

test "it's never inside the marks of what's not for attribution" {
  expect copy_below(" [sem nome] c\n[off]Marta: x [on] d")
    .ends_with(" [sem nome] c [com nome]\n[nome]: [...] [sem nome] d [com nome]")
}

test "a label that's partly shown is made whole, and what else it shows follows it" {
  (turn, shown) = each(
    (each("Marta [off]: x [on] c", "[off]Marta [on]: [off] x [on] c"), "Marta: [...] c"),
    ("[off]Marta [on] da Silva: c", "Marta da Silva: c"),
    ("[off]Marta [on] (rindo): c", "Marta: (rindo) c"),
    ("0:15 Marta [off]: x [on] c", "Marta: 0:15 [...] c"),
    ("[off]Marta (x [on] rindo): c", "Marta: [...] rindo) c"),
    ("Falante 2 [off]: x [on] c", "Falante 2: [...] c"),
    ("[off]Ele [on] disse: c", "[desconhecido]: [...] disse: c"),
    ("João [off] (ou a Marta): x [on] c", "[desconhecido]: João [...] c"),
  )
  expect copy_below("\n{turn}") == "\n{shown}"
}

test "a turn gets none if it shows no words, apart from comments and its own name" {
  shown = each("", " …", " [risos]", " (sai\n(rindo) da sala)")
  expect copy_below(" [off]\nMarta: x [on]{shown}") == " [...]{shown}"
  expect copy_below("\nFalante 2 [off]: x") == "\nFalante 2 [...]"
}

test "stray parentheses in other turns don't make its words a comment" {
  expect copy_below(" ( [off]\nMarta: x [on] c\nAna: a) d") == " ( [...]\nMarta: [...] c\nAna: a) d"
}

test "a label that's shown begins a line, even if the line end above it isn't in the copy" {
  (body, shown) = each(
    (" [off]\n(x) [on] Marta: c", " [...]\nMarta: c"),
    (" [off]\n(x [on] rindo) [off][on] Marta: c", " [...]\nrindo) Marta: c"),
    (" [off]\n[on] [00:01] [off][on] Marta: c", " [...] [00:01]\nMarta: c"),
    (" [fonte:\nRui] Marta: c", "\nMarta: c"),
    ("\n[00:01] [off][on] Marta: c", "\n[00:01] Marta: c"),
    (" [off]\n(x) [on] Marta: [risos]", " [...] Marta: [risos]"),
  )
  expect copy_below(body) == shown
}
