// Later withdrawals and releases.
import server/scenarios { CommandResult }
import ../main { with_tool }
import ./runner { ana, marta, run_on, warned }

test "agreements go by their dates, and a release with none frees nothing" with scenarios {
  body = """
    P: E o contrato?
    R: [off] O dono é cunhado. O preço dobrou. Eu assinei. [on]
    [depois 2027-01-07 off: "O dono é cunhado"]
    [depois 2027-01-06 on: "O dono" até "dobrou"]
    [depois on: "Eu assinei"]
    """
  shared = "P: E o contrato?\nR: [...] O preço dobrou. [...]\n"
  with_tool(() => {
    expect run_on("share", marta + body)
      == CommandResult { stdout: shared, stderr: warned(6, :undated) }
  })
}

test "releasing the price leaves a later phone call off the record" with scenarios {
  body = """
    P: E o contrato?
    R: [off] O preço dobrou em um ano. [on]

    Ligação de 6/1:
    [off] O dono é cunhado do secretário. [on]

    [depois 7/1/2027 on: resposta "preço dobrou"]
    """
  draft = "O preço dobrou em um ano.\n\nO dono é cunhado do secretário.\n"
  reported = """
    materia.txt:3: off the record: “O dono é cunhado do secretário”
        from notas.txt:6, off the record (mark at line 6)
    1 problem found.

    """
  with_tool(() => {
    ran = run_on("check materia.txt", marta + body, draft)
    expect ran
      == CommandResult { exit_code: 1, stdout: reported, stderr: warned(8, :partial_release) }
    expect ran.stderr.contains("paragraph")
  })
}

test "a pair releases one paragraph, and restricts the whole answer" with scenarios {
  body = """
    P: E o contrato?
    R: [off] O preço dobrou em um ano. [on]

    Ninguém conferia as notas fiscais.
    P: Mais algo?
    R: Não.
    [depois 7/1/2027 on, sem nome: resposta "preço dobrou"]
    """
  draft = "O preço dobrou em um ano, diz Marta.\nNinguém conferia as notas fiscais.\n"
  reported = """
    materia.txt:1: “Marta” (line 1) named beside: “O preço dobrou em um ano”
        from notas.txt:3, not for attribution (mark at line 8)
    materia.txt:2: “Marta” (line 1) named beside: “Ninguém conferia as notas fiscais”
        from notas.txt:5, not for attribution (mark at line 8)
    2 problems found.

    """
  with_tool(() => {
    expect run_on("check materia.txt", marta + body, draft)
      == CommandResult { exit_code: 1, stdout: reported, stderr: warned(8, :partial_release) }
  })
}

test "a release that fits two paragraphs leaves both out of the copy" with scenarios {
  body = """
    P: E o contrato?
    R: [off] O preço dobrou em um ano.

    O preço dobrou por causa do cunhado. [on] Só isso.
    [depois 7/1/2027 on: resposta "preço dobrou"]
    """
  shared = "P: E o contrato?\nR: [...] Só isso.\n"
  with_tool(() => {
    expect run_on("share", marta + body)
      == CommandResult { stdout: shared, stderr: warned(6, :ambiguous_release) }
  })
}

test "a release doesn't undo a request below it, but one below the request works" with scenarios {
  body = """
    P: E o contrato?
    R: [off] O preço dobrou em um ano. O dono é cunhado do secretário. [on]
    [depois 6/1/2027 on: "O dono é cunhado do secretário"]
    (ligou e pediu off de novo)
    [depois 7/1/2027 on: "O preço dobrou em um ano"]
    """
  with_tool(() => {
    ran = run_on("share", marta + body)
    expect ran == CommandResult {
      stdout: "P: E o contrato?\n[...] O preço dobrou em um ano. [...]\n",
      stderr: warned(4, :undoes_mark_below) + warned(5, :hedged_restriction),
    }

    expect ran.stderr.contains("below")
  })
}

test "a release that ends inside a number releases nothing" with scenarios {
  body = """
    R: [off] Foram R$ 1.500.000 desviados. [on]
    [depois 2027-01-06 on: "Foram R$ 1.500"]
    """
  with_tool(() => {
    expect run_on("share", marta + body)
      == CommandResult { stdout: "R: [...]\n", stderr: warned(3, :release_inside_number) }
  })
}

test "a withdrawal may end inside a number" with scenarios {
  body = """
    R: Foram R$ 1.500.000 desviados.
    [depois 2027-01-06 off: "Foram R$ 1.500"]
    """
  with_tool(() => {
    expect run_on("share", marta + body) == CommandResult { stdout: "R: [...] 000 desviados.\n" }
  })
}

test "withdrawing an answer in a transcript leaves the other turns in the copy" with scenarios {
  body = """
    Ana (00:00:05): Quem ganhou a licitação?
    Marta (00:00:09): A Alfa. O dono é cunhado do secretário.
    Ele disse: ninguém vai saber.
    Repórter: E o preço?
    [00:00:31] MARTA FIGUEIREDO: Dobrou em um ano.
    [depois 2027-01-06 off: resposta "cunhado"]
    """
  shared = """
    Ana (00:00:05): Quem ganhou a licitação?
    [...]
    Repórter: E o preço?
    [00:00:31] MARTA FIGUEIREDO: Dobrou em um ano.

    """
  with_tool(() => {
    ran = run_on("share", marta + ana + body)
    expect ran == CommandResult {
      stdout: shared,
      stderr: warned(5, :unknown_speaker) + warned(8, :ambiguous_restriction),
    }

    expect ran.stderr.contains("speaker")
  })
}
