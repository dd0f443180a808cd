import ./helpers { notes_of }

const interview = """
  [fonte: Ana Reis, diretora de compras]
  A obra parou em março. [sem nome] Ninguém conferia as notas. [com nome]
  """

const quotation = "“Ninguém conferia as notas”"

fn names_reported(text: Str) -> List<Text> {
  draft = Draft(text)
  find(draft, notes_of(interview), 4).flat_map(finding => match finding.breach {
    :attributed(ranges) => ranges.map(name => "{draft.extent(name).of(text)}")
    :off_record => panic("nothing here is off the record")
  })
}

test "a name or a description beside an unattributable quotation is reported" {
  expect names_reported("{quotation}, disse Reis.") == ["Reis"]
  expect names_reported("Ana saiu. {quotation}, disse Reis.") == ["Ana", "Reis"]
  expect names_reported("Para a diretora de compras, ninguém conferia as notas.")
    == ["diretora de compras"]
  expect names_reported("Ana Reis disse que ninguém “conferia”.") == ["Ana Reis"]
}

test "the quotation may be used without the name, and the name beside other words" {
  expect names_reported("{quotation}, disse uma servidora.").is_empty()
  expect names_reported("“A obra parou em março”, disse Ana Reis.").is_empty()
}

test "beside means in the same paragraph, or within thirty words" {
  expect names_reported("Ana {"x ".repeat(200)} {quotation}") == ["Ana"]
  expect names_reported("Ana {"x ".repeat(30)}\n\n{quotation}") == ["Ana"]
  expect names_reported("Ana {"x ".repeat(31)}\n\n{quotation}").is_empty()
  expect names_reported("{quotation}\n\n{"x ".repeat(30)} Ana") == ["Ana"]
  expect names_reported("{quotation}\n\n{"x ".repeat(31)} Ana").is_empty()
}
