import ./entries
import ./hiding { Piece, hide }

fn hidden(text: Str) -> Text {
  names = entries.parse("fonte: Dra. Lúcia da Silva Dias (Tita), diretora de Compras")
    else panic("it's valid")
  hide([Piece { text }], names)[0]
}

test "a source is recognized by any part of a name, a nickname or a whole description" {
  name = each(
    "Lúcia",
    "lucia",
    "DIAS",
    "Silva Dias",
    "Dra. Lúcia da Silva Dias",
    "tita",
    "Diretora de compras",
    "Compras",
  )
  expect hidden("Segundo {name}, sim.") == "Segundo [nome], sim."
}

test "everyday words aren't names" {
  text = "Da sala, a diretora viu três dias de compras com a Dra. Luciana."
  expect hidden(text) == text
}

test "a word in lower case in an entry that begins so doesn't count by itself" {
  expect hidden("Diretora, sim.") == "Diretora, sim."
}
