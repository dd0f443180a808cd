// How the copy says who speaks after a gap.
import server/scenarios { CommandResult }
import ../main { with_tool }
import ./runner { cast, run_on, warned }

test "a released sentence follows its own speaker's label" with scenarios {
  body = """
    Ana: E o contrato?
    João: Não sei de nada. [off]
    Marta: O dono é cunhado. O preço dobrou em um ano. Todos sabem.
    João: Eu assinei. [on]
    Ana: Obrigada.
    [depois 2027-01-06 on por Marta: "O preço dobrou em um ano"]
    """
  shared = """
    Ana: E o contrato?
    João: Não sei de nada. [...]
    Marta: [...] O preço dobrou em um ano. [...]
    Ana: Obrigada.

    """
  with_tool(() => {
    expect run_on("share", cast + body) == CommandResult { stdout: shared }
  })
}

test "a label that a gap took is written as it was, with no gap if the answer's start is shown"
    with scenarios {
  body = """
    Ana: Quem ganhou?
    MARTA FIGUEIREDO: A Alfa ganhou por pregão. O dono é cunhado.
    Ana: Obrigada.
    [depois 2027-01-05 off: resposta "cunhado"]
    [depois 2027-01-06 on por Marta: "A Alfa ganhou por pregão"]
    """
  shared = """
    Ana: Quem ganhou?
    MARTA FIGUEIREDO: A Alfa ganhou por pregão. [...]
    Ana: Obrigada.

    """
  with_tool(() => {
    expect run_on("share", cast + body) == CommandResult { stdout: shared }
  })
}

test "a protected name is hidden in such a label, which is outside [sem nome]" with scenarios {
  body = """
    João: Não sei de nada.
    Marta: O dono é cunhado. A Alfa ganhou por pregão. Todos sabem.
    Ana: Obrigada.
    [depois 2027-01-05 off: resposta "cunhado"]
    [depois 2027-01-06 on, sem nome por Marta: "A Alfa ganhou por pregão"]
    """
  shared = """
    João: Não sei de nada.
    [nome]: [...] [sem nome] A Alfa ganhou por pregão. [com nome] [...]
    Ana: Obrigada.

    """
  with_tool(() => {
    expect run_on("share", cast + body) == CommandResult { stdout: shared }
  })
}

test "a question gets its label back too, and only once" with scenarios {
  body = """
    João: Não sei de nada.
    [off]
    Marta: O dono é cunhado.
    P: Cunhado de quem? [on] E o preço? [off] Foi ele? [on] Subiu?
    João: Dobrou.
    """
  shared = """
    João: Não sei de nada.
    [...]
    P: [...] E o preço? [...] Subiu?
    João: Dobrou.

    """
  with_tool(() => {
    expect run_on("share", cast + body) == CommandResult { stdout: shared }
  })
}

test "a range that ends in the next turn leaves that turn its label" with scenarios {
  body = """
    Ana: E o contrato?
    João: Eu assinei.
    Marta: O dono é cunhado. A Alfa ganhou por pregão.
    Ana: Obrigada.
    [depois 2027-01-05 off: "Eu assinei" até "cunhado"]
    """
  shared = """
    Ana: E o contrato?
    João: [...]
    Marta: [...] A Alfa ganhou por pregão.
    Ana: Obrigada.

    """
  with_tool(() => {
    expect run_on("share", cast + body) == CommandResult { stdout: shared }
  })
}

test "a stranger's label and a disputed one come back as [desconhecido]" with scenarios {
  body = """
    João: Não sei de nada. [off]
    Falante 2: Eu levei o envelope. [on] Foi em maio. [off]
    Marta (?): O dono é cunhado. [on] O preço dobrou.
    """
  shared = """
    João: Não sei de nada. [...]
    [desconhecido]: [...] Foi em maio. [...]
    [desconhecido]: [...] O preço dobrou.

    """
  with_tool(() => {
    expect run_on("share", cast + body) == CommandResult {
      stdout: shared,
      stderr: warned(5, :unknown_speaker) + warned(6, :unknown_speaker),
    }
  })
}

test "a turn begins a line of the copy when a gap takes the line end above it" with scenarios {
  body = """
    João: Não sei de nada. [off]
    (sai da sala) [on] Marta: O preço dobrou.
    [off] Marta: O dono é cunhado.
    [on] Ana: Obrigada.
    """
  shared = "João: Não sei de nada. [...]\nMarta: O preço dobrou.\n[...]\nAna: Obrigada.\n"
  with_tool(() => {
    expect run_on("share", cast + body) == CommandResult { stdout: shared }
  })
}

test "a turn that shows only asides and comments gets no label" with scenarios {
  body = """
    João: Não sei de nada. [off]
    Marta: O dono é cunhado. [on] [risos] (telefone toca)
    Ana: Obrigada.
    """
  shared = """
    João: Não sei de nada. [...] [risos] (telefone toca)
    Ana: Obrigada.

    """
  with_tool(() => {
    expect run_on("share", cast + body) == CommandResult { stdout: shared }
  })
}

test "notes that aren't a transcript get no label back" with scenarios {
  body = """
    [fonte: Marta Figueiredo]
    P: Quem ganhou? [off]
    R: O dono é cunhado. [on] A Alfa ganhou por pregão.
    """
  shared = """
    P: Quem ganhou? [...] A Alfa ganhou por pregão.

    """
  with_tool(() => {
    expect run_on("share", body) == CommandResult { stdout: shared }
  })
}
