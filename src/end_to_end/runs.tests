// Which of a draft's words `check` reports, and what excuses them.
import server/scenarios { CommandResult }
import ../main { with_tool }
import ./runner { cast_with_job, marta, run_on, warned }

test "neither a comment in the notes nor an insertion in the draft hides a run" with scenarios {
  body = """
    P: E o contrato?
    R: [off] O dono é (baixa a voz) cunhado do secretário. [on]
    P: Quem fiscalizava?
    R: [sem nome] Ninguém conferia as notas fiscais. [com nome] Doze escolas ficaram sem arroz.
    """
  draft = """
    O dono é cunhado do secretário.

    “Ninguém conferia [na prefeitura] as notas fiscais”, diz Marta.

    Doze escolas (o dono é cunhado do secretário) ficaram sem arroz.

    """
  reported = """
    materia.txt:1: off the record: “O dono é cunhado do secretário”
        from notas.txt:3, off the record (mark at line 3)
    materia.txt:3: “Marta” (line 3) named beside: “Ninguém conferia [na prefeitura] as notas fiscais”
        from notas.txt:5, not for attribution (mark at line 5)
    materia.txt:5: off the record: “o dono é cunhado do secretário”
        from notas.txt:3, off the record (mark at line 3)
    3 problems found.

    """
  with_tool(() => {
    expect run_on("check materia.txt", marta + body, draft)
      == CommandResult { exit_code: 1, stdout: reported }
  })
}

test "a mark that can't be read doesn't hide a run" with scenarios {
  body = "R: [off] O dono [o prefeito] é cunhado dele. [on]"
  reported = """
    materia.txt:1: off the record: “O dono é cunhado dele”
        from notas.txt:2, off the record (mark at line 2)
    1 problem found.

    """
  with_tool(() => {
    expect run_on("check materia.txt", marta + body, "O dono é cunhado dele, diz Marta.\n")
      == CommandResult { exit_code: 1, stdout: reported, stderr: warned(2, :unreadable_mark) }
  })
}

test "speech after a dash is a quotation, but words between dashes in a sentence aren't"
    with scenarios {
  draft = "— Nota fria — disse uma servidora.\n\nO termo — nota fria — é comum.\n"
  reported = """
    materia.txt:1: off the record: “Nota fria”
        from notas.txt:2, off the record (mark at line 2)
    1 problem found.

    """
  with_tool(() => {
    expect run_on("check materia.txt", "{marta}R: [off] Era tudo nota fria, sabe. [on]", draft)
      == CommandResult { exit_code: 1, stdout: reported }
  })
}

test "a short passage counts by itself when the next has the same terms" with scenarios {
  body = "R: [off] Foi ele. [on] [off] Eu vi tudo. [on]"
  reported = """
    materia.txt:1: off the record: “Foi ele”
        from notas.txt:2, off the record (mark at line 2)
    1 problem found.

    """
  with_tool(() => {
    expect run_on("check materia.txt", marta + body, "Foi ele, disse alguém.\n")
      == CommandResult { exit_code: 1, stdout: reported }
  })
}

test "the reporter's heading doesn't excuse what the source said off the record" with scenarios {
  body = """
    Pauta: confirmar que o dono é cunhado do secretário.

    P: E o contrato?
    R: [off] O dono é cunhado do secretário. [on]
    """
  draft = "Marta disse que “o dono é cunhado do secretário”.\n"
  reported = """
    materia.txt:1: off the record: “o dono é cunhado do secretário”
        from notas.txt:5, off the record (mark at line 5)
    1 problem found.

    """
  with_tool(() => {
    expect run_on("check materia.txt", marta + body, draft)
      == CommandResult { exit_code: 1, stdout: reported }
  })
}

test "one source's words on the record don't excuse the other's" with scenarios {
  body = """
    Ana: E o contrato?
    Marta: [off] O dono é cunhado. [on]
    João: Dizem que o dono é cunhado de alguém.
    Marta: [off] O preço dobrou. [on]
    Ana: E o que posso publicar?
    Marta: Todos sabem que o preço dobrou em um ano.
    """
  draft = """
    “Dizem que o dono é cunhado de alguém”, afirma João Pires.
    “Todos sabem que o preço dobrou em um ano”, afirma Marta Figueiredo.

    """
  reported = """
    materia.txt:1: off the record: “o dono é cunhado”
        from notas.txt:5, off the record (mark at line 5)
    1 problem found.

    """
  with_tool(() => {
    expect run_on("check materia.txt", cast_with_job + body, draft)
      == CommandResult { exit_code: 1, stdout: reported }
  })
}
