// Agreements that name one of a transcript's sources.
import server/scenarios { CommandResult }
import ../main { with_tool }
import ./runner { cast_with_job, run_on, warned }

test "one source's release leaves the other's words out of the copy" with scenarios {
  body = """
    Ana: E o contrato? [off]
    Marta: O dono é cunhado do secretário.
    João: O preço dobrou em um ano.
    Falante 4: Eu levei o envelope.
    Ana: Quando foi assinado?
    João: Em maio.
    Marta: Foi em abril. [on]
    Ana: Obrigada.
    [depois 2027-01-06 on por João: tudo]
    [depois 2027-01-07 on: "Foi em abril"]
    """
  shared = """
    Ana: E o contrato? [...]
    João: O preço dobrou em um ano.
    [...]
    João: Em maio.
    [...]
    Ana: Obrigada.

    """
  with_tool(() => {
    expect run_on("share", cast_with_job + body) == CommandResult {
      stdout: shared,
      stderr: warned(7, :unknown_speaker) + warned(13, :release_by_nobody),
    }
  })
}

test "a source who withdraws everything takes the heading and unknown answers too" with scenarios {
  notes = """
    [source: Marta Figueiredo]
    [source: João Pires]
    [reporter: Ana Lima]
    Entrevista na secretaria, 5 de janeiro.
    Ana: Quem ganhou a licitação?
    Marta: A Alfa.
    João: Foi por pregão.
    P: E o preço?
    R: Dobrou em um ano.
    Pires: Subiu pouco.
    [later 2027-01-06 off by Marta: everything]
    """
  shared = """
    [...]
    Ana: Quem ganhou a licitação?
    [...]
    João: Foi por pregão.
    P: E o preço?
    [...]
    Pires: Subiu pouco.

    """
  with_tool(() => {
    expect run_on("share", notes)
      == CommandResult { stdout: shared, stderr: warned(9, :unknown_speaker) }
  })
}

test "por may use a word of a workplace, and a description doesn't make it unclear" with scenarios {
  notes = """
    [fonte: Marta Figueiredo, Secretaria de Educação, assessora de João Pires]
    [fonte: João Pires]
    [repórter: Ana Lima]
    Ana: E o contrato? [off]
    Marta: O preço dobrou.
    João: O dono é cunhado.
    João: Foi por pregão. [on]
    Ana: Obrigada.
    [depois 2027-01-06 on por Educação: tudo]
    [depois 2027-01-06 on por João: resposta "pregão"]
    """
  shared = """
    Ana: E o contrato? [...]
    Marta: O preço dobrou.
    [...]
    João: Foi por pregão.
    Ana: Obrigada.

    """
  with_tool(() => {
    expect run_on("share", notes) == CommandResult { stdout: shared }
  })
}
