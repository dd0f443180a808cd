import ./cast { two_sources }
import ./helpers { notes_of }
import ./listing

const interview = """
  [fonte: Ana Reis, diretora de compras]
  A obra parou em março. [sem nome] Ninguém conferia as notas. [com nome]
  """

const quotation = "“Ninguém conferia as notas”"

fn names_reported(text: Str) -> List<Text> {
  draft = Draft(text)
  find(draft, notes_of(interview), 4).flat_map(finding => match finding.breach {
    :attributed(ranges) => ranges.map(name => "{draft.extent(name).of(text)}")
    :off_record => panic("nothing here is off the record")
  })
}

test "a name or a description beside an unattributable quotation is reported" {
  expect names_reported("{quotation}, disse Reis.") == ["Reis"]
  expect names_reported("Ana saiu. {quotation}, disse Reis.") == ["Ana", "Reis"]
  expect names_reported("Para a diretora de compras, ninguém conferia as notas.")
    == ["diretora de compras"]
  expect names_reported("Ana Reis disse que ninguém “conferia”.") == ["Ana Reis"]
}

test "the quotation may be used without the name, and the name beside other words" {
  expect names_reported("{quotation}, disse uma servidora.").is_empty()
  expect names_reported("“A obra parou em março”, disse Ana Reis.").is_empty()
}

test "beside means in the same paragraph, or within thirty words" {
  expect names_reported("Ana {"x ".repeat(200)} {quotation}") == ["Ana"]
  expect names_reported("Ana {"x ".repeat(30)}\n\n{quotation}") == ["Ana"]
  expect names_reported("Ana {"x ".repeat(31)}\n\n{quotation}").is_empty()
  expect names_reported("{quotation}\n\n{"x ".repeat(30)} Ana") == ["Ana"]
  expect names_reported("{quotation}\n\n{"x ".repeat(31)} Ana").is_empty()
}

// Returns each report's first line, for a draft that has the quotation and then `named`.
fn reports(transcript: Str, named: Str) -> List<Text> {
  draft = Draft("b c d e, {named}")
  notes = notes_of("{two_sources}{transcript}")
  find(draft, notes, 4).map(finding => {
    shown = listing.show_finding(finding, "draft", draft, "notes", notes)
    shown.cut_text(" named beside").0.replace("draft:1: ", "").replace(" (line 1)", "")
  })
}

const everyone = "Marta e João e Ana"

test "in a transcript, only the names that the words protect are reported" {
  expect reports("Marta: [sem nome] b c d e", everyone) == ["“Marta”"]
  expect reports("João: [sem nome] b c d e", everyone) == ["“João”"]
  expect reports("João: [sem nome] b c d e", "Marta").is_empty()
  expect reports("{each("", "Ana:", "R:", "Silva:", "Falante 3:")} [sem nome] b c d e", everyone)
    == ["“Marta”, “João”"]
}

test "a run that crosses a label protects both speakers, and a name that they share is given once" {
  crossing = "João: [sem nome] b c\nMarta: d e"
  expect reports(crossing, everyone) == ["“Marta”, “João”"]
  expect reports(crossing, "João Silva Pires") == ["“João Silva Pires”"]
}

test "words that two sources both said protect both, even if one said more of them" {
  both = "Marta: [sem nome] b c d e {each("x", "João")}\nJoão: y b c d e"
  expect reports(both, "João") == ["“João”"]
  expect reports(both, everyone) == ["“Marta”", "“João”"]
}

test "a question that repeats an answer adds a report only if it adds a name" {
  repeated = "Marta: [sem nome] b c d e\nAna: x b c d e?"
  expect reports(repeated, "Marta") == ["“Marta”"]
  expect reports(repeated, "João") == ["“João”"]
}
