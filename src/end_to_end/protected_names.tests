// Which names `share` hides and `check` reports.
import server/scenarios { CommandResult }
import ../main { with_tool }
import ./runner { cast, cast_with_job, run_on, warned }

test "a name is protected even if its entry begins in lower case" with scenarios {
  notes = """
    [fonte: Tita, dona Marta Figueiredo (conhecida como Martinha)]
    Entrevista com Marta Figueiredo.
    P: Como foi, Martinha?
    R: [sem nome] Ninguém conferia as notas fiscais. [com nome]
    """
  shared = """
    Entrevista com [nome].
    P: Como foi, [nome]?
    R: [sem nome] Ninguém conferia as notas fiscais. [com nome]

    """
  draft = "“Ninguém conferia as notas fiscais”, diz Marta Figueiredo, a Martinha.\n"
  reported = """
    materia.txt:1: “Marta Figueiredo” (line 1), “Martinha” (line 1) named beside: “Ninguém conferia as notas fiscais”
        from notas.txt:4, not for attribution (mark at line 4)
    1 problem found.

    """
  with_tool(() => {
    expect run_on("share", notes) == CommandResult { stdout: shared }
    expect run_on("check materia.txt", notes, draft)
      == CommandResult { exit_code: 1, stdout: reported }
  })
}

test "a job title after a dash or a slash is protected" with scenarios {
  notes = """
    [fonte: Marta Figueiredo - diretora de compras / ex-vereadora]
    P: Como diretora de compras e ex-vereadora, o que viu?
    R: [sem nome] Ninguém conferia as compras. [com nome]
    """
  shared = """
    P: Como [nome] e [nome], o que viu?
    R: [sem nome] Ninguém conferia as compras. [com nome]

    """
  draft = "“Ninguém conferia as compras”, diz a diretora de compras.\n"
  reported = """
    materia.txt:1: “diretora de compras” (line 1) named beside: “Ninguém conferia as compras”
        from notas.txt:3, not for attribution (mark at line 3)
    1 problem found.

    """
  with_tool(() => {
    expect run_on("share", notes) == CommandResult { stdout: shared }
    expect run_on("check materia.txt", notes, draft)
      == CommandResult { exit_code: 1, stdout: reported }
  })
}

test "the copy hides the name of the source who asked, and not the other's" with scenarios {
  body = """
    Entrevista com Marta Figueiredo e João Pires.

    Ana: Quem fiscalizava?
    Marta: Ninguém conferia as notas.
    João: A Marta avisou em maio.
    [depois 2027-01-06 sem nome por Marta: tudo]
    """
  shared = """
    Entrevista com [nome] e João Pires.

    Ana: Quem fiscalizava?
    [sem nome] [nome]: Ninguém conferia as notas. [com nome]
    João: A [nome] avisou em maio.

    """
  with_tool(() => {
    expect run_on("share", cast_with_job + body) == CommandResult { stdout: shared }
  })
}

test "a source may be named beside another's words, but not an unknown speaker's" with scenarios {
  body = """
    Ana: Quem fiscalizava?
    Marta: [sem nome] Ninguém conferia as notas fiscais. [com nome]
    João: Havia um fiscal.
    R: [sem nome] O arroz chegou vencido. [com nome]
    """
  draft = """
    “Ninguém conferia as notas fiscais”, diz uma servidora. João Pires nega.
    A diretora de compras não comentou.
    “O arroz chegou vencido”, conta alguém.

    """
  reported = """
    materia.txt:1: “diretora de compras” (line 2) named beside: “Ninguém conferia as notas fiscais”
        from notas.txt:5, not for attribution (mark at line 5)
    materia.txt:3: “João Pires” (line 1), “diretora de compras” (line 2) named beside: “O arroz chegou vencido”
        from notas.txt:7, not for attribution (mark at line 7)
    2 problems found.

    """
  with_tool(() => {
    expect run_on("check materia.txt", cast_with_job + body, draft)
      == CommandResult { exit_code: 1, stdout: reported, stderr: warned(7, :unknown_speaker) }
  })
}

test "a protected name that touches its label's time is hidden" with scenarios {
  body = """
    0:09João: Havia um fiscal.
    0:15Marta: [sem nome] Ninguém conferia as notas. [com nome]
    Ana: Obrigada.
    """
  shared = """
    0:09João: Havia um fiscal.
    0:15[nome]: [sem nome] Ninguém conferia as notas. [com nome]
    Ana: Obrigada.

    """
  with_tool(() => {
    expect run_on("share", cast + body) == CommandResult { stdout: shared }
  })
}
