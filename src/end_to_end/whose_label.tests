// Whose turn a line of a transcript begins.
import server/scenarios { CommandResult }
import ../main { with_tool }
import ./runner { cast, run_on, warned }

test "a shared surname isn't released with either source's answers" with scenarios {
  notes = """
    [fonte: Marta Silva]
    [fonte: João Silva]
    [repórter: Ana Lima]
    Ana: E o preço? [off]
    Marta Silva: Dobrou em um ano.
    Silva: O dono é cunhado do secretário.
    João Silva: Subiu pouco. [on]
    Ana: Obrigada.
    [depois 6/1/2027 on, sem nome por Marta Silva: tudo]
    """
  shared = """
    Ana: E o preço? [...]
    [sem nome] [nome]: Dobrou em um ano. [com nome]
    [...]
    Ana: Obrigada.

    """
  with_tool(() => {
    expect run_on("share", notes)
      == CommandResult { stdout: shared, stderr: warned(6, :unknown_speaker) }
  })
}

test "a word of one source's workplace doesn't save a line from the other's withdrawal"
    with scenarios {
  notes = """
    [fonte: Marta Figueiredo, Secretaria de Educação]
    [fonte: João Pires]
    [repórter: Ana Lima]
    Marta: Não sei de nada.
    Ana: Onde houve desvio?
    João: Vou dizer por pasta.
    Educação: o prefeito levou três milhões.
    Ana: Obrigada.
    [depois 2027-01-06 off por João: tudo]
    """
  shared = "Marta: Não sei de nada.\nAna: Onde houve desvio?\n[...]\nAna: Obrigada.\n"
  with_tool(() => {
    expect run_on("share", notes)
      == CommandResult { stdout: shared, stderr: warned(7, :unknown_speaker) }
  })
}

test "her release frees the turn with her nickname, but not that line" with scenarios {
  notes = """
    [fonte: Marta Figueiredo, Tita, Secretaria de Educação]
    [fonte: João Pires]
    [repórter: Ana Lima]
    Ana: Onde houve desvio? [off]
    Tita: O preço dobrou em um ano.
    João: Vou dizer por pasta.
    Educação: o prefeito levou três milhões. [on]
    Ana: Obrigada.
    [depois 2027-01-06 on por Marta: tudo]
    """
  shared = "Ana: Onde houve desvio? [...]\nTita: O preço dobrou em um ano.\n[...]\nAna: Obrigada.\n"
  with_tool(() => {
    expect run_on("share", notes)
      == CommandResult { stdout: shared, stderr: warned(7, :unknown_speaker) }
  })
}

test "a shorter form of a source's name begins her answer, which protects her name" with scenarios {
  notes = """
    [fonte: Maria de Fátima da Silva Souza]
    [fonte: João Pires]
    [repórter: Ana Lima]
    João: Não sei.
    Maria de Fátima Souza: [sem nome] O dono é cunhado do secretário. [com nome]
    """
  draft = "“O dono é cunhado do secretário”, diz Fátima Souza. João Pires não comentou.\n"
  reported = """
    materia.txt:1: “Fátima Souza” (line 1) named beside: “O dono é cunhado do secretário”
        from notas.txt:5, not for attribution (mark at line 5)
    1 problem found.

    """
  shared = """
    João: Não sei.
    [nome] de [nome]: [sem nome] O dono é cunhado do secretário. [com nome]

    """
  with_tool(() => {
    expect run_on("check materia.txt", notes, draft)
      == CommandResult { exit_code: 1, stdout: reported }
    expect run_on("share", notes) == CommandResult { stdout: shared }
  })
}

test "a withdrawal of everything takes an answer whose label has a comment" with scenarios {
  body = """
    Ana: E o contrato?
    Marta: Não sei.
    João: Foi por pregão.
    Marta (baixa a voz): O dono é cunhado do secretário.
    Ana: Obrigada.
    [depois 2027-01-06 off por Marta: tudo]
    """
  shared = "Ana: E o contrato?\n[...]\nJoão: Foi por pregão.\n[...]\nAna: Obrigada.\n"
  with_tool(() => {
    expect run_on("share", cast + body) == CommandResult { stdout: shared }
  })
}

test "such an answer protects its own source's name, and not the one above" with scenarios {
  body = """
    Ana: Quem fiscalizava?
    João: Havia um fiscal.
    Marta (baixa a voz): [sem nome] Ninguém conferia as notas fiscais. [com nome]
    """
  shared = """
    Ana: Quem fiscalizava?
    João: Havia um fiscal.
    [nome] (baixa a voz): [sem nome] Ninguém conferia as notas fiscais. [com nome]

    """
  draft = "“Ninguém conferia as notas fiscais”, diz Marta Figueiredo. João Pires nega.\n"
  reported = """
    materia.txt:1: “Marta Figueiredo” (line 1) named beside: “Ninguém conferia as notas fiscais”
        from notas.txt:6, not for attribution (mark at line 6)
    1 problem found.

    """
  with_tool(() => {
    expect run_on("share", cast + body) == CommandResult { stdout: shared }
    expect run_on("check materia.txt", cast + body, draft)
      == CommandResult { exit_code: 1, stdout: reported }
  })
}

test "a release frees its source's labels with comments, unless one names another" with scenarios {
  body = """
    Ana: E o contrato? [off]
    João (irritado): Foi por pregão.
    Falante 2 (ao fundo): Eu levei o envelope.
    João Pires (obs: por telefone): O preço subiu.
    Ana (insiste na pergunta): Quanto?
    João: Pouco.
    João (ou será a Marta): Dobrou.
    João: Foi em maio.
    Marta Figueiredo 00:12:30
    O dono é cunhado. [on]
    Ana: Obrigada.
    [depois 2027-01-06 on por João: tudo]
    """
  shared = """
    Ana: E o contrato? [...]
    João (irritado): Foi por pregão.
    [...]
    João Pires (obs: por telefone): O preço subiu.
    [...]
    João: Pouco.
    [...]
    João: Foi em maio.
    [...]
    Ana: Obrigada.

    """
  warnings = [6, 10, 12].map(line => warned(line, :unknown_speaker)).join("")
  with_tool(() => {
    expect run_on("share", cast + body) == CommandResult { stdout: shared, stderr: warnings }
  })
}

test "a release doesn't free the answer below it whose label has a time" with scenarios {
  body = """
    Ana: E o contrato? [off]
    Marta: O preço dobrou.
    00:12:30 João: O dono é cunhado.
    12:41 - Marta: Assinaram em maio, e
    10:30 foi a hora da reunião. [on]
    Ana: Obrigada.
    [depois 2027-01-06 on por Marta: tudo]
    """
  shared = """
    Ana: E o contrato? [...]
    Marta: O preço dobrou.
    [...]
    12:41 - Marta: Assinaram em maio, e
    10:30 foi a hora da reunião.
    Ana: Obrigada.

    """
  with_tool(() => {
    expect run_on("share", cast + body) == CommandResult { stdout: shared }
  })
}

test "a label's time is shown or withheld with its turn" with scenarios {
  body = """
    00:00:01 Ana: Quem ganhou a licitação?
    00:00:09 Marta (baixa a voz): O dono é cunhado do secretário.
    00:00:15 Ana (insiste): E o preço?
    00:00:21 João Pires: Subiu pouco.
    [depois 2027-01-06 off: resposta "cunhado"]
    """
  shared = """
    00:00:01 Ana: Quem ganhou a licitação?
    [...]
    00:00:15 Ana (insiste): E o preço?
    00:00:21 João Pires: Subiu pouco.

    """
  with_tool(() => {
    expect run_on("share", cast + body) == CommandResult { stdout: shared }
  })
}
