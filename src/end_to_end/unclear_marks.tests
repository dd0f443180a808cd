// Restrictions that are in doubt, have no brackets or were never opened.
import server/scenarios { CommandResult }
import ../main { with_tool }
import ./runner { cast, marta, run_on, warned }

test "a comment takes its answer off the record, unless the mark comes next" with scenarios {
  public = "O resto é público (mostra o ofício e o coffee break)."
  signed = "P: E o contrato?\nR: Foi assinado em maio. (off daqui em diante)"
  secret = "O dono é cunhado do secretário."
  with_tool(() => {
    expect run_on("share", "{marta}P: E o contrato?\nR: (pediu off) {secret} [on] {public}")
      == CommandResult {
        stdout: "P: E o contrato?\n[...] {public}\n",
        stderr: warned(3, :hedged_restriction),
      }

    expect run_on("share", "{marta}{signed} [off] {secret} [on] Só isso.")
      == CommandResult { stdout: "{signed} [...] Só isso.\n" }
  })
}

test "a comment can keep the source's name off an answer" with scenarios {
  body = "P: Quem fiscalizava?\nR: Ninguém conferia as notas fiscais. (Quer ficar ANONIMA aqui.)"
  draft = "“Ninguém conferia as notas fiscais”, diz Marta Figueiredo.\n"
  reported = """
    materia.txt:1: “Marta Figueiredo” (line 1) named beside: “Ninguém conferia as notas fiscais”
        from notas.txt:3, not for attribution (mark at line 3)
    1 problem found.

    """
  with_tool(() => {
    expect run_on("check materia.txt", marta + body, draft)
      == CommandResult { exit_code: 1, stdout: reported, stderr: warned(3, :hedged_restriction) }
  })
}

test "a request counts with no closing parenthesis, and so does anonimamente" with scenarios {
  body = """
    P: Quem fiscalizava?
    R: (fala anonimamente) Ninguém conferia as notas. [com nome]

    P: E o contrato?
    R: (pediu off O dono é cunhado do secretário.

    P: [off] E o preço?
    R: Dobrou. [on] Só isso.
    """
  shared = """
    P: Quem fiscalizava?
    [sem nome] R: (fala anonimamente) Ninguém conferia as notas. [com nome]

    P: E o contrato?
    [...] Só isso.

    """
  with_tool(() => {
    expect run_on("share", marta + body) == CommandResult {
      stdout: shared,
      stderr: warned(3, :hedged_restriction) + warned(6, :hedged_restriction),
    }
  })
}

test "a request in a label counts from the start of its own line" with scenarios {
  body = """
    Ana: E o contrato?
    João: Foi por pregão.
    Marta (em off): O dono é cunhado do secretário. [on]
    Ana: Obrigada.
    """
  shared = "Ana: E o contrato?\nJoão: Foi por pregão.\n[...]\nAna: Obrigada.\n"
  with_tool(() => {
    expect run_on("share", cast + body)
      == CommandResult { stdout: shared, stderr: warned(6, :hedged_restriction) }
  })
}

test "a doubt in a question takes the answer above it out of the copy" with scenarios {
  body = """
    P: Quando faltou?
    R: Em março.
    P: E o contrato?
    R: O dono é cunhado do secretário.
    P: Isso foi em off?
    R: Foi. [on] O resto é público.
    """
  shared = "P: Quando faltou?\nR: Em março.\nP: E o contrato?\n[...] O resto é público.\n"
  with_tool(() => {
    expect run_on("share", marta + body)
      == CommandResult { stdout: shared, stderr: warned(6, :hedged_restriction) }
  })
}

test "an [off] in the reply doesn't cancel a doubt in the question" with scenarios {
  body = """
    P: Quem ganhou a licitação?
    R: O dono é cunhado do secretário.
    P: Isso foi em off?
    R: [off] Foi. [on]
    P: E o preço?
    R: Dobrou em um ano.
    """
  shared = "P: Quem ganhou a licitação?\n[...]\nP: E o preço?\nR: Dobrou em um ano.\n"
  with_tool(() => {
    expect run_on("share", marta + body)
      == CommandResult { stdout: shared, stderr: warned(4, :hedged_restriction) }
  })
}

test "a pair that ends a forgotten [off] keeps the words before it out of the copy" with scenarios {
  answer = "O dono é cunhado do secretário. [fim do off, sem nome] O preço dobrou. [com nome]"
  shared = "P: [...] [sem nome] O preço dobrou. [com nome]\n"
  with_tool(() => {
    expect run_on("share", "{marta}P: E o contrato?\nR: {answer}")
      == CommandResult { stdout: shared, stderr: warned(3, :never_opened) }
  })
}

test "a pair that ends a forgotten [sem nome] keeps the name off the words before it"
    with scenarios {
  body = """
    P: Quem fiscalizava?
    R: Ninguém conferia as notas fiscais. [off, com nome] O dono é cunhado do secretário. [on]
    """
  draft = "“Ninguém conferia as notas fiscais”, diz Marta.\n"
  reported = """
    materia.txt:1: “Marta” (line 1) named beside: “Ninguém conferia as notas fiscais”
        from notas.txt:3, not for attribution (mark at line 3)
    1 problem found.

    """
  with_tool(() => {
    expect run_on("check materia.txt", marta + body, draft)
      == CommandResult { exit_code: 1, stdout: reported, stderr: warned(3, :never_opened) }
  })
}

test "a doubtful closing with nothing open keeps the words before it out of the copy"
    with scenarios {
  body = "P: E o contrato?\nR: O dono é cunhado do secretário. [on?] O preço dobrou."
  with_tool(() => {
    expect run_on("share", marta + body) == CommandResult {
      stdout: "P: [...] O preço dobrou.\n",
      stderr: warned(3, :hedged_release) + warned(3, :never_opened),
    }
  })
}
