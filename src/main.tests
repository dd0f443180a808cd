// These tests run the real main on a simulated machine.
import server/scenarios { CommandResult, run_command, write_file }
import ./warnings { Problem }

const interview = """
  [fonte: Ana Reis] R: Bom dia. [off] Foi o
  prefeito. [on]
  [sem nome] Ninguém conferia as notas.
  """

const unclosed_warning = "notes:3: warning: no [com nome] closes this, so it's not for attribution to the end of the notes\n"

fn with_tool(scene: fn()) {
  scenarios.run(main, autostart: false, files: [("notes", interview)], scene)
}

test "terms lists each stretch, with the mark that decided it" with scenarios {
  listed = """
    1: on the record
        R: Bom dia.
    1-2: off the record (mark at line 1)
        Foi o prefeito.
    3: not for attribution (mark at line 3)
        Ninguém conferia as notas.

    """
  with_tool(() => {
    expect run_command("terms notes") == CommandResult { stdout: listed, stderr: unclosed_warning }
  })
}

test "share prints the copy, and keeps warnings out of it" with scenarios {
  shared = "R: Bom dia. [...]\n[sem nome] Ninguém conferia as notas. [com nome]\n"
  with_tool(() => {
    expect run_command("share notes") == CommandResult { stdout: shared, stderr: unclosed_warning }
  })
}

fn refusal(message: Str) -> CommandResult {
  CommandResult { exit_code: 2, stderr: "combinado: {message}\n" }
}

test "notes that can't be read as text are refused" with scenarios {
  with_tool(() => {
    write_file("latin1", [u8('n'), 0xe3, 'o'])
    write_file("utf16", [u8('['), 0, 'o', 0, 'f', 0, 'f', 0, ']', 0])
    expect run_command("terms missing") == refusal("missing: no such file or folder")
    expect run_command("terms latin1") == refusal("latin1: it isn't UTF-8 text")
    expect run_command("terms utf16") == refusal("utf16: it isn't plain UTF-8 text")
  })
}

test "check reports each source's problems in the draft's order" with scenarios {
  reported = """
    draft:1: off the record: “assinei sem ler nada”
        from other:2, off the record (mark at line 3)
    draft:2: “Reis” (line 3) named beside: “Ninguém conferia as notas”
        from notes:3, not for attribution (mark at line 3)
    2 problems found.

    """
  with_tool(() => {
    write_file("other", "[fonte: Rui]\nR: Assinei sem ler nada.\n[depois 1970-01-01 off: tudo]")
    write_file("draft", "Eu assinei sem ler nada.\n“Ninguém conferia as notas”,\ndisse Reis.")
    expect run_command("check draft notes other")
      == CommandResult { exit_code: 1, stdout: reported, stderr: unclosed_warning }
  })
}

test "--words says how long a run has to be" with scenarios {
  with_tool(() => {
    write_file("draft", "Segundo Ana, ninguém conferia nada.")
    expect run_command("check draft notes")
      == CommandResult { stdout: "No problems found.\n", stderr: unclosed_warning }
    expect run_command("check draft notes --words 2").exit_code == 1
    expect run_command("check draft notes --words 0").exit_code == 2
  })
}

test "check doesn't pass a draft without notes that name their source" with scenarios {
  with_tool(() => {
    write_file("draft", "Foi o prefeito.")
    expect run_command("check draft").exit_code == 2
    expect run_command("check notes draft")
      == refusal("draft: notes need a [fonte: NAME] mark, so that names can be checked")
  })
}

// Each mark takes a line.
const marta = "[fonte: Marta Figueiredo]\n"
const joao = "[fonte: João Pires]\n"
const ana = "[repórter: Ana Lima]\n"
const cast = "{marta}{joao}{ana}"
const cast_with_job = "[fonte: Marta Figueiredo, diretora de compras]\n{joao}{ana}"

// Runs the command on notas.txt. The draft is in materia.txt.
fn run_on(command: Str, notes: Str, draft: Str = "") -> CommandResult {
  write_file("notas.txt", "{notes}\n")
  write_file("materia.txt", draft)
  run_command("{command} notas.txt")
}

fn warned(line: Int, problem: Problem) -> Text { "notas.txt:{line}: warning: {problem.message}\n" }

test "releasing the price leaves a later phone call off the record" with scenarios {
  body = """
    P: E o contrato?
    R: [off] O preço dobrou em um ano. [on]

    Ligação de 6/1:
    [off] O dono é cunhado do secretário. [on]

    [depois 7/1/2027 on: resposta "preço dobrou"]
    """
  draft = "O preço dobrou em um ano.\n\nO dono é cunhado do secretário.\n"
  reported = """
    materia.txt:3: off the record: “O dono é cunhado do secretário”
        from notas.txt:6, off the record (mark at line 6)
    1 problem found.

    """
  with_tool(() => {
    ran = run_on("check materia.txt", marta + body, draft)
    expect ran
      == CommandResult { exit_code: 1, stdout: reported, stderr: warned(8, :partial_release) }
    expect ran.stderr.contains("paragraph")
  })
}

test "a pair releases one paragraph, and restricts the whole answer" with scenarios {
  body = """
    P: E o contrato?
    R: [off] O preço dobrou em um ano. [on]

    Ninguém conferia as notas fiscais.
    P: Mais algo?
    R: Não.
    [depois 7/1/2027 on, sem nome: resposta "preço dobrou"]
    """
  draft = "O preço dobrou em um ano, diz Marta.\nNinguém conferia as notas fiscais.\n"
  reported = """
    materia.txt:1: “Marta” (line 1) named beside: “O preço dobrou em um ano”
        from notas.txt:3, not for attribution (mark at line 8)
    materia.txt:2: “Marta” (line 1) named beside: “Ninguém conferia as notas fiscais”
        from notas.txt:5, not for attribution (mark at line 8)
    2 problems found.

    """
  with_tool(() => {
    expect run_on("check materia.txt", marta + body, draft)
      == CommandResult { exit_code: 1, stdout: reported, stderr: warned(8, :partial_release) }
  })
}

test "a release that fits two paragraphs leaves both out of the copy" with scenarios {
  body = """
    P: E o contrato?
    R: [off] O preço dobrou em um ano.

    O preço dobrou por causa do cunhado. [on] Só isso.
    [depois 7/1/2027 on: resposta "preço dobrou"]
    """
  shared = "P: E o contrato?\nR: [...] Só isso.\n"
  with_tool(() => {
    expect run_on("share", marta + body)
      == CommandResult { stdout: shared, stderr: warned(6, :ambiguous_release) }
  })
}

test "a comment takes its answer off the record, unless the mark comes next" with scenarios {
  public = "O resto é público (mostra o ofício e o coffee break)."
  signed = "P: E o contrato?\nR: Foi assinado em maio. (off daqui em diante)"
  secret = "O dono é cunhado do secretário."
  with_tool(() => {
    expect run_on("share", "{marta}P: E o contrato?\nR: (pediu off) {secret} [on] {public}")
      == CommandResult {
        stdout: "P: E o contrato?\n[...] {public}\n",
        stderr: warned(3, :hedged_restriction),
      }

    expect run_on("share", "{marta}{signed} [off] {secret} [on] Só isso.")
      == CommandResult { stdout: "{signed} [...] Só isso.\n" }
  })
}

test "a comment can keep the source's name off an answer" with scenarios {
  body = "P: Quem fiscalizava?\nR: Ninguém conferia as notas fiscais. (Quer ficar ANONIMA aqui.)"
  draft = "“Ninguém conferia as notas fiscais”, diz Marta Figueiredo.\n"
  reported = """
    materia.txt:1: “Marta Figueiredo” (line 1) named beside: “Ninguém conferia as notas fiscais”
        from notas.txt:3, not for attribution (mark at line 3)
    1 problem found.

    """
  with_tool(() => {
    expect run_on("check materia.txt", marta + body, draft)
      == CommandResult { exit_code: 1, stdout: reported, stderr: warned(3, :hedged_restriction) }
  })
}

test "a pair that ends a forgotten [off] keeps the words before it out of the copy" with scenarios {
  answer = "O dono é cunhado do secretário. [fim do off, sem nome] O preço dobrou. [com nome]"
  shared = "P: [...] [sem nome] O preço dobrou. [com nome]\n"
  with_tool(() => {
    expect run_on("share", "{marta}P: E o contrato?\nR: {answer}")
      == CommandResult { stdout: shared, stderr: warned(3, :never_opened) }
  })
}

test "a pair that ends a forgotten [sem nome] keeps the name off the words before it"
    with scenarios {
  body = """
    P: Quem fiscalizava?
    R: Ninguém conferia as notas fiscais. [off, com nome] O dono é cunhado do secretário. [on]
    """
  draft = "“Ninguém conferia as notas fiscais”, diz Marta.\n"
  reported = """
    materia.txt:1: “Marta” (line 1) named beside: “Ninguém conferia as notas fiscais”
        from notas.txt:3, not for attribution (mark at line 3)
    1 problem found.

    """
  with_tool(() => {
    expect run_on("check materia.txt", marta + body, draft)
      == CommandResult { exit_code: 1, stdout: reported, stderr: warned(3, :never_opened) }
  })
}

test "neither a comment in the notes nor an insertion in the draft hides a run" with scenarios {
  body = """
    P: E o contrato?
    R: [off] O dono é (baixa a voz) cunhado do secretário. [on]
    P: Quem fiscalizava?
    R: [sem nome] Ninguém conferia as notas fiscais. [com nome] Doze escolas ficaram sem arroz.
    """
  draft = """
    O dono é cunhado do secretário.

    “Ninguém conferia [na prefeitura] as notas fiscais”, diz Marta.

    Doze escolas (o dono é cunhado do secretário) ficaram sem arroz.

    """
  reported = """
    materia.txt:1: off the record: “O dono é cunhado do secretário”
        from notas.txt:3, off the record (mark at line 3)
    materia.txt:3: “Marta” (line 3) named beside: “Ninguém conferia [na prefeitura] as notas fiscais”
        from notas.txt:5, not for attribution (mark at line 5)
    materia.txt:5: off the record: “o dono é cunhado do secretário”
        from notas.txt:3, off the record (mark at line 3)
    3 problems found.

    """
  with_tool(() => {
    expect run_on("check materia.txt", marta + body, draft)
      == CommandResult { exit_code: 1, stdout: reported }
  })
}

test "a draft that was saved as RTF is refused" with scenarios {
  draft = `{\rtf1\ansi O dono \'e9 cunhado do secret\'e1rio.}`
  with_tool(() => {
    expect run_on(
      "check materia.txt",
      "{marta}R: [off] O dono é cunhado do secretário. [on]",
      draft,
    ) == refusal("materia.txt: it looks like RTF or HTML; save it as plain text")
  })
}

const leads: List<Text> = ["", "\u{feff}", " \t\r\n\n", "\u{feff}\n\u{a0}\u{feff}\u{2028}"]

test "every command refuses markup in any of its files, whatever blanks it follows" with scenarios {
  markup = each(`{\rtf1 b}`, "<!DOCTYPE html>", "<p>b</p>", "<")

  // WordPad ends a file with a zero byte, and Word saves a web page in Windows-1252.
  ending: List<u8> = each([], [0], [0xe9])
  with_tool(() => {
    write_file("good", "[fonte: Ana] b")
    for lead in leads {
      write_file("bad", concat([lead, markup, " [fonte: Ana] b", ending]))
      for command in ["terms bad", "share bad", "check bad good", "check good good bad"] {
        expect run_command(command)
          == refusal("bad: it looks like RTF or HTML; save it as plain text")
      }
    }
  })
}

test "text that only resembles markup, or has it further down, is read as words" with scenarios {
  text = each("b <p>c</p>", "b\n<p>c</p>", `b {\rtf1 c}`, `{rtf b}`, "> b")
  with_tool(() => {
    write_file("plain", text)
    expect run_command("share plain") == CommandResult { stdout: "{text}\n" }
  })
}

test "speech after a dash is a quotation, but words between dashes in a sentence aren't"
    with scenarios {
  draft = "— Nota fria — disse uma servidora.\n\nO termo — nota fria — é comum.\n"
  reported = """
    materia.txt:1: off the record: “Nota fria”
        from notas.txt:2, off the record (mark at line 2)
    1 problem found.

    """
  with_tool(() => {
    expect run_on("check materia.txt", "{marta}R: [off] Era tudo nota fria, sabe. [on]", draft)
      == CommandResult { exit_code: 1, stdout: reported }
  })
}

test "a short passage counts by itself when the next has the same terms" with scenarios {
  body = "R: [off] Foi ele. [on] [off] Eu vi tudo. [on]"
  reported = """
    materia.txt:1: off the record: “Foi ele”
        from notas.txt:2, off the record (mark at line 2)
    1 problem found.

    """
  with_tool(() => {
    expect run_on("check materia.txt", marta + body, "Foi ele, disse alguém.\n")
      == CommandResult { exit_code: 1, stdout: reported }
  })
}

test "a request counts with no closing parenthesis, and so does anonimamente" with scenarios {
  body = """
    P: Quem fiscalizava?
    R: (fala anonimamente) Ninguém conferia as notas. [com nome]

    P: E o contrato?
    R: (pediu off O dono é cunhado do secretário.

    P: [off] E o preço?
    R: Dobrou. [on] Só isso.
    """
  shared = """
    P: Quem fiscalizava?
    [sem nome] R: (fala anonimamente) Ninguém conferia as notas. [com nome]

    P: E o contrato?
    [...] Só isso.

    """
  with_tool(() => {
    expect run_on("share", marta + body) == CommandResult {
      stdout: shared,
      stderr: warned(3, :hedged_restriction) + warned(6, :hedged_restriction),
    }
  })
}

test "a doubt in a question takes the answer above it out of the copy" with scenarios {
  body = """
    P: Quando faltou?
    R: Em março.
    P: E o contrato?
    R: O dono é cunhado do secretário.
    P: Isso foi em off?
    R: Foi. [on] O resto é público.
    """
  shared = "P: Quando faltou?\nR: Em março.\nP: E o contrato?\n[...] O resto é público.\n"
  with_tool(() => {
    expect run_on("share", marta + body)
      == CommandResult { stdout: shared, stderr: warned(6, :hedged_restriction) }
  })
}

test "a doubtful closing with nothing open keeps the words before it out of the copy"
    with scenarios {
  body = "P: E o contrato?\nR: O dono é cunhado do secretário. [on?] O preço dobrou."
  with_tool(() => {
    expect run_on("share", marta + body) == CommandResult {
      stdout: "P: [...] O preço dobrou.\n",
      stderr: warned(3, :hedged_release) + warned(3, :never_opened),
    }
  })
}

test "a release doesn't undo a request below it, but one below the request works" with scenarios {
  body = """
    P: E o contrato?
    R: [off] O preço dobrou em um ano. O dono é cunhado do secretário. [on]
    [depois 6/1/2027 on: "O dono é cunhado do secretário"]
    (ligou e pediu off de novo)
    [depois 7/1/2027 on: "O preço dobrou em um ano"]
    """
  with_tool(() => {
    ran = run_on("share", marta + body)
    expect ran == CommandResult {
      stdout: "P: E o contrato?\n[...] O preço dobrou em um ano. [...]\n",
      stderr: warned(4, :undoes_mark_below) + warned(5, :hedged_restriction),
    }

    expect ran.stderr.contains("below")
  })
}

test "an [off] in the reply doesn't cancel a doubt in the question" with scenarios {
  body = """
    P: Quem ganhou a licitação?
    R: O dono é cunhado do secretário.
    P: Isso foi em off?
    R: [off] Foi. [on]
    P: E o preço?
    R: Dobrou em um ano.
    """
  shared = "P: Quem ganhou a licitação?\n[...]\nP: E o preço?\nR: Dobrou em um ano.\n"
  with_tool(() => {
    expect run_on("share", marta + body)
      == CommandResult { stdout: shared, stderr: warned(4, :hedged_restriction) }
  })
}

test "withdrawing an answer in a transcript leaves the other turns in the copy" with scenarios {
  body = """
    Ana (00:00:05): Quem ganhou a licitação?
    Marta (00:00:09): A Alfa. O dono é cunhado do secretário.
    Ele disse: ninguém vai saber.
    Repórter: E o preço?
    [00:00:31] MARTA FIGUEIREDO: Dobrou em um ano.
    [depois 2027-01-06 off: resposta "cunhado"]
    """
  shared = """
    Ana (00:00:05): Quem ganhou a licitação?
    [...]
    Repórter: E o preço?
    [00:00:31] MARTA FIGUEIREDO: Dobrou em um ano.

    """
  with_tool(() => {
    ran = run_on("share", marta + ana + body)
    expect ran == CommandResult {
      stdout: shared,
      stderr: warned(5, :unknown_speaker) + warned(8, :ambiguous_restriction),
    }

    expect ran.stderr.contains("speaker")
  })
}

test "one source's release leaves the other's words out of the copy" with scenarios {
  body = """
    Ana: E o contrato? [off]
    Marta: O dono é cunhado do secretário.
    João: O preço dobrou em um ano.
    Falante 4: Eu levei o envelope.
    Ana: Quando foi assinado?
    João: Em maio.
    Marta: Foi em abril. [on]
    Ana: Obrigada.
    [depois 2027-01-06 on por João: tudo]
    [depois 2027-01-07 on: "Foi em abril"]
    """
  shared = """
    Ana: E o contrato? [...]
    João: O preço dobrou em um ano.
    [...]
    João: Em maio.
    [...]
    Ana: Obrigada.

    """
  with_tool(() => {
    expect run_on("share", cast_with_job + body) == CommandResult {
      stdout: shared,
      stderr: warned(7, :unknown_speaker) + warned(13, :release_by_nobody),
    }
  })
}

test "a source who withdraws everything takes the heading and unknown answers too" with scenarios {
  notes = """
    [source: Marta Figueiredo]
    [source: João Pires]
    [reporter: Ana Lima]
    Entrevista na secretaria, 5 de janeiro.
    Ana: Quem ganhou a licitação?
    Marta: A Alfa.
    João: Foi por pregão.
    P: E o preço?
    R: Dobrou em um ano.
    Pires: Subiu pouco.
    [later 2027-01-06 off by Marta: everything]
    """
  shared = """
    [...]
    Ana: Quem ganhou a licitação?
    [...]
    João: Foi por pregão.
    P: E o preço?
    [...]
    Pires: Subiu pouco.

    """
  with_tool(() => {
    expect run_on("share", notes)
      == CommandResult { stdout: shared, stderr: warned(9, :unknown_speaker) }
  })
}

test "a shared surname isn't released with either source's answers" with scenarios {
  notes = """
    [fonte: Marta Silva]
    [fonte: João Silva]
    [repórter: Ana Lima]
    Ana: E o preço? [off]
    Marta Silva: Dobrou em um ano.
    Silva: O dono é cunhado do secretário.
    João Silva: Subiu pouco. [on]
    Ana: Obrigada.
    [depois 6/1/2027 on, sem nome por Marta Silva: tudo]
    """
  shared = """
    Ana: E o preço? [...]
    [sem nome] [nome]: Dobrou em um ano. [com nome]
    [...]
    Ana: Obrigada.

    """
  with_tool(() => {
    expect run_on("share", notes)
      == CommandResult { stdout: shared, stderr: warned(6, :unknown_speaker) }
  })
}

test "the copy hides the name of the source who asked, and not the other's" with scenarios {
  body = """
    Entrevista com Marta Figueiredo e João Pires.

    Ana: Quem fiscalizava?
    Marta: Ninguém conferia as notas.
    João: A Marta avisou em maio.
    [depois 2027-01-06 sem nome por Marta: tudo]
    """
  shared = """
    Entrevista com [nome] e João Pires.

    Ana: Quem fiscalizava?
    [sem nome] [nome]: Ninguém conferia as notas. [com nome]
    João: A [nome] avisou em maio.

    """
  with_tool(() => {
    expect run_on("share", cast_with_job + body) == CommandResult { stdout: shared }
  })
}

test "one source's words on the record don't excuse the other's" with scenarios {
  body = """
    Ana: E o contrato?
    Marta: [off] O dono é cunhado. [on]
    João: Dizem que o dono é cunhado de alguém.
    Marta: [off] O preço dobrou. [on]
    Ana: E o que posso publicar?
    Marta: Todos sabem que o preço dobrou em um ano.
    """
  draft = """
    “Dizem que o dono é cunhado de alguém”, afirma João Pires.
    “Todos sabem que o preço dobrou em um ano”, afirma Marta Figueiredo.

    """
  reported = """
    materia.txt:1: off the record: “o dono é cunhado”
        from notas.txt:5, off the record (mark at line 5)
    1 problem found.

    """
  with_tool(() => {
    expect run_on("check materia.txt", cast_with_job + body, draft)
      == CommandResult { exit_code: 1, stdout: reported }
  })
}

test "a source may be named beside another's words, but not an unknown speaker's" with scenarios {
  body = """
    Ana: Quem fiscalizava?
    Marta: [sem nome] Ninguém conferia as notas fiscais. [com nome]
    João: Havia um fiscal.
    R: [sem nome] O arroz chegou vencido. [com nome]
    """
  draft = """
    “Ninguém conferia as notas fiscais”, diz uma servidora. João Pires nega.
    A diretora de compras não comentou.
    “O arroz chegou vencido”, conta alguém.

    """
  reported = """
    materia.txt:1: “diretora de compras” (line 2) named beside: “Ninguém conferia as notas fiscais”
        from notas.txt:5, not for attribution (mark at line 5)
    materia.txt:3: “João Pires” (line 1), “diretora de compras” (line 2) named beside: “O arroz chegou vencido”
        from notas.txt:7, not for attribution (mark at line 7)
    2 problems found.

    """
  with_tool(() => {
    expect run_on("check materia.txt", cast_with_job + body, draft)
      == CommandResult { exit_code: 1, stdout: reported, stderr: warned(7, :unknown_speaker) }
  })
}

test "a withdrawal of everything takes an answer whose label has a comment" with scenarios {
  body = """
    Ana: E o contrato?
    Marta: Não sei.
    João: Foi por pregão.
    Marta (baixa a voz): O dono é cunhado do secretário.
    Ana: Obrigada.
    [depois 2027-01-06 off por Marta: tudo]
    """
  shared = "Ana: E o contrato?\n[...]\nJoão: Foi por pregão.\n[...]\nAna: Obrigada.\n"
  with_tool(() => {
    expect run_on("share", cast + body) == CommandResult { stdout: shared }
  })
}

test "such an answer protects its own source's name, and not the one above" with scenarios {
  body = """
    Ana: Quem fiscalizava?
    João: Havia um fiscal.
    Marta (baixa a voz): [sem nome] Ninguém conferia as notas fiscais. [com nome]
    """
  shared = """
    Ana: Quem fiscalizava?
    João: Havia um fiscal.
    [nome] (baixa a voz): [sem nome] Ninguém conferia as notas fiscais. [com nome]

    """
  draft = "“Ninguém conferia as notas fiscais”, diz Marta Figueiredo. João Pires nega.\n"
  reported = """
    materia.txt:1: “Marta Figueiredo” (line 1) named beside: “Ninguém conferia as notas fiscais”
        from notas.txt:6, not for attribution (mark at line 6)
    1 problem found.

    """
  with_tool(() => {
    expect run_on("share", cast + body) == CommandResult { stdout: shared }
    expect run_on("check materia.txt", cast + body, draft)
      == CommandResult { exit_code: 1, stdout: reported }
  })
}

test "a release frees its source's labels with comments, unless one names another" with scenarios {
  body = """
    Ana: E o contrato? [off]
    João (irritado): Foi por pregão.
    Falante 2 (ao fundo): Eu levei o envelope.
    João Pires (obs: por telefone): O preço subiu.
    Ana (insiste na pergunta): Quanto?
    João: Pouco.
    João (ou será a Marta): Dobrou.
    João: Foi em maio.
    Marta Figueiredo 00:12:30
    O dono é cunhado. [on]
    Ana: Obrigada.
    [depois 2027-01-06 on por João: tudo]
    """
  shared = """
    Ana: E o contrato? [...]
    João (irritado): Foi por pregão.
    [...]
    João Pires (obs: por telefone): O preço subiu.
    [...]
    João: Pouco.
    [...]
    João: Foi em maio.
    [...]
    Ana: Obrigada.

    """
  warnings = [6, 10, 12].map(line => warned(line, :unknown_speaker)).join("")
  with_tool(() => {
    expect run_on("share", cast + body) == CommandResult { stdout: shared, stderr: warnings }
  })
}

test "a request in a label counts from the start of its own line" with scenarios {
  body = """
    Ana: E o contrato?
    João: Foi por pregão.
    Marta (em off): O dono é cunhado do secretário. [on]
    Ana: Obrigada.
    """
  shared = "Ana: E o contrato?\nJoão: Foi por pregão.\n[...]\nAna: Obrigada.\n"
  with_tool(() => {
    expect run_on("share", cast + body)
      == CommandResult { stdout: shared, stderr: warned(6, :hedged_restriction) }
  })
}

test "a release doesn't free the answer below it whose label has a time" with scenarios {
  body = """
    Ana: E o contrato? [off]
    Marta: O preço dobrou.
    00:12:30 João: O dono é cunhado.
    12:41 - Marta: Assinaram em maio, e
    10:30 foi a hora da reunião. [on]
    Ana: Obrigada.
    [depois 2027-01-06 on por Marta: tudo]
    """
  shared = """
    Ana: E o contrato? [...]
    Marta: O preço dobrou.
    [...]
    12:41 - Marta: Assinaram em maio, e
    10:30 foi a hora da reunião.
    Ana: Obrigada.

    """
  with_tool(() => {
    expect run_on("share", cast + body) == CommandResult { stdout: shared }
  })
}

test "a label's time is shown or withheld with its turn" with scenarios {
  body = """
    00:00:01 Ana: Quem ganhou a licitação?
    00:00:09 Marta (baixa a voz): O dono é cunhado do secretário.
    00:00:15 Ana (insiste): E o preço?
    00:00:21 João Pires: Subiu pouco.
    [depois 2027-01-06 off: resposta "cunhado"]
    """
  shared = """
    00:00:01 Ana: Quem ganhou a licitação?
    [...]
    00:00:15 Ana (insiste): E o preço?
    00:00:21 João Pires: Subiu pouco.

    """
  with_tool(() => {
    expect run_on("share", cast + body) == CommandResult { stdout: shared }
  })
}

test "a protected name that touches its label's time is hidden" with scenarios {
  body = """
    0:09João: Havia um fiscal.
    0:15Marta: [sem nome] Ninguém conferia as notas. [com nome]
    Ana: Obrigada.
    """
  shared = """
    0:09João: Havia um fiscal.
    0:15[nome]: [sem nome] Ninguém conferia as notas. [com nome]
    Ana: Obrigada.

    """
  with_tool(() => {
    expect run_on("share", cast + body) == CommandResult { stdout: shared }
  })
}

test "a released sentence follows its own speaker's label" with scenarios {
  body = """
    Ana: E o contrato?
    João: Não sei de nada. [off]
    Marta: O dono é cunhado. O preço dobrou em um ano. Todos sabem.
    João: Eu assinei. [on]
    Ana: Obrigada.
    [depois 2027-01-06 on por Marta: "O preço dobrou em um ano"]
    """
  shared = """
    Ana: E o contrato?
    João: Não sei de nada. [...]
    Marta: [...] O preço dobrou em um ano. [...]
    Ana: Obrigada.

    """
  with_tool(() => {
    expect run_on("share", cast + body) == CommandResult { stdout: shared }
  })
}

test "a label that a gap took is written as it was, with no gap if the answer's start is shown"
    with scenarios {
  body = """
    Ana: Quem ganhou?
    MARTA FIGUEIREDO: A Alfa ganhou por pregão. O dono é cunhado.
    Ana: Obrigada.
    [depois 2027-01-05 off: resposta "cunhado"]
    [depois 2027-01-06 on por Marta: "A Alfa ganhou por pregão"]
    """
  shared = """
    Ana: Quem ganhou?
    MARTA FIGUEIREDO: A Alfa ganhou por pregão. [...]
    Ana: Obrigada.

    """
  with_tool(() => {
    expect run_on("share", cast + body) == CommandResult { stdout: shared }
  })
}

test "a protected name is hidden in such a label, which is outside [sem nome]" with scenarios {
  body = """
    João: Não sei de nada.
    Marta: O dono é cunhado. A Alfa ganhou por pregão. Todos sabem.
    Ana: Obrigada.
    [depois 2027-01-05 off: resposta "cunhado"]
    [depois 2027-01-06 on, sem nome por Marta: "A Alfa ganhou por pregão"]
    """
  shared = """
    João: Não sei de nada.
    [nome]: [...] [sem nome] A Alfa ganhou por pregão. [com nome] [...]
    Ana: Obrigada.

    """
  with_tool(() => {
    expect run_on("share", cast + body) == CommandResult { stdout: shared }
  })
}

test "a question gets its label back too, and only once" with scenarios {
  body = """
    João: Não sei de nada.
    [off]
    Marta: O dono é cunhado.
    P: Cunhado de quem? [on] E o preço? [off] Foi ele? [on] Subiu?
    João: Dobrou.
    """
  shared = """
    João: Não sei de nada.
    [...]
    P: [...] E o preço? [...] Subiu?
    João: Dobrou.

    """
  with_tool(() => {
    expect run_on("share", cast + body) == CommandResult { stdout: shared }
  })
}

test "a range that ends in the next turn leaves that turn its label" with scenarios {
  body = """
    Ana: E o contrato?
    João: Eu assinei.
    Marta: O dono é cunhado. A Alfa ganhou por pregão.
    Ana: Obrigada.
    [depois 2027-01-05 off: "Eu assinei" até "cunhado"]
    """
  shared = """
    Ana: E o contrato?
    João: [...]
    Marta: [...] A Alfa ganhou por pregão.
    Ana: Obrigada.

    """
  with_tool(() => {
    expect run_on("share", cast + body) == CommandResult { stdout: shared }
  })
}

test "a turn that shows only asides and comments gets no label" with scenarios {
  body = """
    João: Não sei de nada. [off]
    Marta: O dono é cunhado. [on] [risos] (telefone toca)
    Ana: Obrigada.
    """
  shared = """
    João: Não sei de nada. [...] [risos] (telefone toca)
    Ana: Obrigada.

    """
  with_tool(() => {
    expect run_on("share", cast + body) == CommandResult { stdout: shared }
  })
}

test "notes that aren't a transcript get no label back" with scenarios {
  body = """
    [fonte: Marta Figueiredo]
    P: Quem ganhou? [off]
    R: O dono é cunhado. [on] A Alfa ganhou por pregão.
    """
  shared = """
    P: Quem ganhou? [...] A Alfa ganhou por pregão.

    """
  with_tool(() => {
    expect run_on("share", body) == CommandResult { stdout: shared }
  })
}

test "the reporter's heading doesn't excuse what the source said off the record" with scenarios {
  body = """
    Pauta: confirmar que o dono é cunhado do secretário.

    P: E o contrato?
    R: [off] O dono é cunhado do secretário. [on]
    """
  draft = "Marta disse que “o dono é cunhado do secretário”.\n"
  reported = """
    materia.txt:1: off the record: “o dono é cunhado do secretário”
        from notas.txt:5, off the record (mark at line 5)
    1 problem found.

    """
  with_tool(() => {
    expect run_on("check materia.txt", marta + body, draft)
      == CommandResult { exit_code: 1, stdout: reported }
  })
}

test "a word of one source's workplace doesn't save a line from the other's withdrawal"
    with scenarios {
  notes = """
    [fonte: Marta Figueiredo, Secretaria de Educação]
    [fonte: João Pires]
    [repórter: Ana Lima]
    Marta: Não sei de nada.
    Ana: Onde houve desvio?
    João: Vou dizer por pasta.
    Educação: o prefeito levou três milhões.
    Ana: Obrigada.
    [depois 2027-01-06 off por João: tudo]
    """
  shared = "Marta: Não sei de nada.\nAna: Onde houve desvio?\n[...]\nAna: Obrigada.\n"
  with_tool(() => {
    expect run_on("share", notes)
      == CommandResult { stdout: shared, stderr: warned(7, :unknown_speaker) }
  })
}

test "her release frees the turn with her nickname, but not that line" with scenarios {
  notes = """
    [fonte: Marta Figueiredo, Tita, Secretaria de Educação]
    [fonte: João Pires]
    [repórter: Ana Lima]
    Ana: Onde houve desvio? [off]
    Tita: O preço dobrou em um ano.
    João: Vou dizer por pasta.
    Educação: o prefeito levou três milhões. [on]
    Ana: Obrigada.
    [depois 2027-01-06 on por Marta: tudo]
    """
  shared = "Ana: Onde houve desvio? [...]\nTita: O preço dobrou em um ano.\n[...]\nAna: Obrigada.\n"
  with_tool(() => {
    expect run_on("share", notes)
      == CommandResult { stdout: shared, stderr: warned(7, :unknown_speaker) }
  })
}

test "a shorter form of a source's name begins her answer, which protects her name" with scenarios {
  notes = """
    [fonte: Maria de Fátima da Silva Souza]
    [fonte: João Pires]
    [repórter: Ana Lima]
    João: Não sei.
    Maria de Fátima Souza: [sem nome] O dono é cunhado do secretário. [com nome]
    """
  draft = "“O dono é cunhado do secretário”, diz Fátima Souza. João Pires não comentou.\n"
  reported = """
    materia.txt:1: “Fátima Souza” (line 1) named beside: “O dono é cunhado do secretário”
        from notas.txt:5, not for attribution (mark at line 5)
    1 problem found.

    """
  shared = """
    João: Não sei.
    [nome] de [nome]: [sem nome] O dono é cunhado do secretário. [com nome]

    """
  with_tool(() => {
    expect run_on("check materia.txt", notes, draft)
      == CommandResult { exit_code: 1, stdout: reported }
    expect run_on("share", notes) == CommandResult { stdout: shared }
  })
}

test "a name is protected even if its entry begins in lower case" with scenarios {
  notes = """
    [fonte: Tita, dona Marta Figueiredo (conhecida como Martinha)]
    Entrevista com Marta Figueiredo.
    P: Como foi, Martinha?
    R: [sem nome] Ninguém conferia as notas fiscais. [com nome]
    """
  shared = """
    Entrevista com [nome].
    P: Como foi, [nome]?
    R: [sem nome] Ninguém conferia as notas fiscais. [com nome]

    """
  draft = "“Ninguém conferia as notas fiscais”, diz Marta Figueiredo, a Martinha.\n"
  reported = """
    materia.txt:1: “Marta Figueiredo” (line 1), “Martinha” (line 1) named beside: “Ninguém conferia as notas fiscais”
        from notas.txt:4, not for attribution (mark at line 4)
    1 problem found.

    """
  with_tool(() => {
    expect run_on("share", notes) == CommandResult { stdout: shared }
    expect run_on("check materia.txt", notes, draft)
      == CommandResult { exit_code: 1, stdout: reported }
  })
}

test "a job title after a dash or a slash is protected" with scenarios {
  notes = """
    [fonte: Marta Figueiredo - diretora de compras / ex-vereadora]
    P: Como diretora de compras e ex-vereadora, o que viu?
    R: [sem nome] Ninguém conferia as compras. [com nome]
    """
  shared = """
    P: Como [nome] e [nome], o que viu?
    R: [sem nome] Ninguém conferia as compras. [com nome]

    """
  draft = "“Ninguém conferia as compras”, diz a diretora de compras.\n"
  reported = """
    materia.txt:1: “diretora de compras” (line 1) named beside: “Ninguém conferia as compras”
        from notas.txt:3, not for attribution (mark at line 3)
    1 problem found.

    """
  with_tool(() => {
    expect run_on("share", notes) == CommandResult { stdout: shared }
    expect run_on("check materia.txt", notes, draft)
      == CommandResult { exit_code: 1, stdout: reported }
  })
}

test "a mark that can't be read doesn't hide a run" with scenarios {
  body = "R: [off] O dono [o prefeito] é cunhado dele. [on]"
  reported = """
    materia.txt:1: off the record: “O dono é cunhado dele”
        from notas.txt:2, off the record (mark at line 2)
    1 problem found.

    """
  with_tool(() => {
    expect run_on("check materia.txt", marta + body, "O dono é cunhado dele, diz Marta.\n")
      == CommandResult { exit_code: 1, stdout: reported, stderr: warned(2, :unreadable_mark) }
  })
}

test "a release that ends inside a number releases nothing" with scenarios {
  body = """
    R: [off] Foram R$ 1.500.000 desviados. [on]
    [depois 2027-01-06 on: "Foram R$ 1.500"]
    """
  with_tool(() => {
    expect run_on("share", marta + body)
      == CommandResult { stdout: "R: [...]\n", stderr: warned(3, :release_inside_number) }
  })
}

test "terms cites the release that freed part of a passage" with scenarios {
  body = """
    P: Quem fiscalizava?
    R: [sem nome] Ninguém conferia as notas. [com nome]
    P: E o contrato?
    R: [off] O dono é cunhado. O preço dobrou. [on]
    [depois 2027-01-06 on: "O preço dobrou"]
    """
  listed = """
    2-3: on the record
        P: Quem fiscalizava? R:
    3: not for attribution (mark at line 3)
        Ninguém conferia as notas.
    4-5: on the record
        P: E o contrato? R:
    5: off the record (mark at line 5)
        O dono é cunhado.
    5: on the record (mark at line 6)
        O preço dobrou.

    """
  with_tool(() => {
    expect run_on("terms", marta + body) == CommandResult { stdout: listed }
  })
}

test "--words goes for every file of notes" with scenarios {
  reported = """
    materia.txt:1: off the record: “assinei sem ler”
        from joao.txt:2, off the record (mark at line 2)
    materia.txt:2: “Marta” (line 2) named beside: “ninguém conferia as”
        from marta.txt:2, not for attribution (mark at line 2)
    2 problems found.

    """
  with_tool(() => {
    write_file(
      "marta.txt",
      "[fonte: Marta Figueiredo]\nR: [sem nome] Ninguém conferia as notas fiscais. [com nome]\n",
    )
    write_file("joao.txt", "[fonte: João Pires]\nR: [off] Eu assinei sem ler nada. [on]\n")
    write_file(
      "materia.txt",
      "Um servidor diz: assinei sem ler.\nSegundo Marta, ninguém conferia as entregas.\n",
    )
    expect run_command("check materia.txt marta.txt joao.txt --words 3")
      == CommandResult { exit_code: 1, stdout: reported }
  })
}

test "check refuses notes with no source, even if they restrict nothing" with scenarios {
  notes = "P: E o contrato?\nR: Foi por pregão."
  with_tool(() => {
    expect run_on("check materia.txt", notes, "Foi por pregão.\n")
      == refusal("notas.txt: notes need a [fonte: NAME] mark, so that names can be checked")
  })
}

test "agreements go by their dates, and a release with none frees nothing" with scenarios {
  body = """
    P: E o contrato?
    R: [off] O dono é cunhado. O preço dobrou. Eu assinei. [on]
    [depois 2027-01-07 off: "O dono é cunhado"]
    [depois 2027-01-06 on: "O dono" até "dobrou"]
    [depois on: "Eu assinei"]
    """
  shared = "P: E o contrato?\nR: [...] O preço dobrou. [...]\n"
  with_tool(() => {
    expect run_on("share", marta + body)
      == CommandResult { stdout: shared, stderr: warned(6, :undated) }
  })
}

test "a stranger's label and a disputed one come back as [desconhecido]" with scenarios {
  body = """
    João: Não sei de nada. [off]
    Falante 2: Eu levei o envelope. [on] Foi em maio. [off]
    Marta (?): O dono é cunhado. [on] O preço dobrou.
    """
  shared = """
    João: Não sei de nada. [...]
    [desconhecido]: [...] Foi em maio. [...]
    [desconhecido]: [...] O preço dobrou.

    """
  with_tool(() => {
    expect run_on("share", cast + body) == CommandResult {
      stdout: shared,
      stderr: warned(5, :unknown_speaker) + warned(6, :unknown_speaker),
    }
  })
}

test "a turn begins a line of the copy when a gap takes the line end above it" with scenarios {
  body = """
    João: Não sei de nada. [off]
    (sai da sala) [on] Marta: O preço dobrou.
    [off] Marta: O dono é cunhado.
    [on] Ana: Obrigada.
    """
  shared = "João: Não sei de nada. [...]\nMarta: O preço dobrou.\n[...]\nAna: Obrigada.\n"
  with_tool(() => {
    expect run_on("share", cast + body) == CommandResult { stdout: shared }
  })
}

test "por may use a word of a workplace, and a description doesn't make it unclear" with scenarios {
  notes = """
    [fonte: Marta Figueiredo, Secretaria de Educação, assessora de João Pires]
    [fonte: João Pires]
    [repórter: Ana Lima]
    Ana: E o contrato? [off]
    Marta: O preço dobrou.
    João: O dono é cunhado.
    João: Foi por pregão. [on]
    Ana: Obrigada.
    [depois 2027-01-06 on por Educação: tudo]
    [depois 2027-01-06 on por João: resposta "pregão"]
    """
  shared = """
    Ana: E o contrato? [...]
    Marta: O preço dobrou.
    [...]
    João: Foi por pregão.
    Ana: Obrigada.

    """
  with_tool(() => {
    expect run_on("share", notes) == CommandResult { stdout: shared }
  })
}

test "a withdrawal may end inside a number" with scenarios {
  body = """
    R: Foram R$ 1.500.000 desviados.
    [depois 2027-01-06 off: "Foram R$ 1.500"]
    """
  with_tool(() => {
    expect run_on("share", marta + body) == CommandResult { stdout: "R: [...] 000 desviados.\n" }
  })
}
