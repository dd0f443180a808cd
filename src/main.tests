// Runs the real main on a simulated machine, to test its commands, its option and the files that it
// refuses. Each other subject's cases are in end_to_end/.
import server/scenarios { CommandResult, run_command, write_file }
import ./end_to_end/runner { marta, run_on }

const interview = """
  [fonte: Ana Reis] R: Bom dia. [off] Foi o
  prefeito. [on]
  [sem nome] Ninguém conferia as notas.
  """

const unclosed_warning = "notes:3: warning: no [com nome] closes this, so it's not for attribution to the end of the notes\n"

pub fn with_tool(scene: fn()) {
  scenarios.run(main, autostart: false, files: [("notes", interview)], scene)
}

test "terms lists each stretch, with the mark that decided it" with scenarios {
  listed = """
    1: on the record
        R: Bom dia.
    1-2: off the record (mark at line 1)
        Foi o prefeito.
    3: not for attribution (mark at line 3)
        Ninguém conferia as notas.

    """
  with_tool(() => {
    expect run_command("terms notes") == CommandResult { stdout: listed, stderr: unclosed_warning }
  })
}

test "terms cites the release that freed part of a passage" with scenarios {
  body = """
    P: Quem fiscalizava?
    R: [sem nome] Ninguém conferia as notas. [com nome]
    P: E o contrato?
    R: [off] O dono é cunhado. O preço dobrou. [on]
    [depois 2027-01-06 on: "O preço dobrou"]
    """
  listed = """
    2-3: on the record
        P: Quem fiscalizava? R:
    3: not for attribution (mark at line 3)
        Ninguém conferia as notas.
    4-5: on the record
        P: E o contrato? R:
    5: off the record (mark at line 5)
        O dono é cunhado.
    5: on the record (mark at line 6)
        O preço dobrou.

    """
  with_tool(() => {
    expect run_on("terms", marta + body) == CommandResult { stdout: listed }
  })
}

test "share prints the copy, and keeps warnings out of it" with scenarios {
  shared = "R: Bom dia. [...]\n[sem nome] Ninguém conferia as notas. [com nome]\n"
  with_tool(() => {
    expect run_command("share notes") == CommandResult { stdout: shared, stderr: unclosed_warning }
  })
}

test "check reports each source's problems in the draft's order" with scenarios {
  reported = """
    draft:1: off the record: “assinei sem ler nada”
        from other:2, off the record (mark at line 3)
    draft:2: “Reis” (line 3) named beside: “Ninguém conferia as notas”
        from notes:3, not for attribution (mark at line 3)
    2 problems found.

    """
  with_tool(() => {
    write_file("other", "[fonte: Rui]\nR: Assinei sem ler nada.\n[depois 1970-01-01 off: tudo]")
    write_file("draft", "Eu assinei sem ler nada.\n“Ninguém conferia as notas”,\ndisse Reis.")
    expect run_command("check draft notes other")
      == CommandResult { exit_code: 1, stdout: reported, stderr: unclosed_warning }
  })
}

test "--words says how long a run has to be" with scenarios {
  with_tool(() => {
    write_file("draft", "Segundo Ana, ninguém conferia nada.")
    expect run_command("check draft notes")
      == CommandResult { stdout: "No problems found.\n", stderr: unclosed_warning }
    expect run_command("check draft notes --words 2").exit_code == 1
    expect run_command("check draft notes --words 0").exit_code == 2
  })
}

test "--words goes for every file of notes" with scenarios {
  reported = """
    materia.txt:1: off the record: “assinei sem ler”
        from joao.txt:2, off the record (mark at line 2)
    materia.txt:2: “Marta” (line 2) named beside: “ninguém conferia as”
        from marta.txt:2, not for attribution (mark at line 2)
    2 problems found.

    """
  with_tool(() => {
    write_file(
      "marta.txt",
      "[fonte: Marta Figueiredo]\nR: [sem nome] Ninguém conferia as notas fiscais. [com nome]\n",
    )
    write_file("joao.txt", "[fonte: João Pires]\nR: [off] Eu assinei sem ler nada. [on]\n")
    write_file(
      "materia.txt",
      "Um servidor diz: assinei sem ler.\nSegundo Marta, ninguém conferia as entregas.\n",
    )
    expect run_command("check materia.txt marta.txt joao.txt --words 3")
      == CommandResult { exit_code: 1, stdout: reported }
  })
}

fn refusal(message: Str) -> CommandResult {
  CommandResult { exit_code: 2, stderr: "combinado: {message}\n" }
}

test "check doesn't pass a draft without notes that name their source" with scenarios {
  with_tool(() => {
    write_file("draft", "Foi o prefeito.")
    expect run_command("check draft").exit_code == 2
    expect run_command("check notes draft")
      == refusal("draft: notes need a [fonte: NAME] mark, so that names can be checked")
  })
}

test "check refuses notes with no source, even if they restrict nothing" with scenarios {
  notes = "P: E o contrato?\nR: Foi por pregão."
  with_tool(() => {
    expect run_on("check materia.txt", notes, "Foi por pregão.\n")
      == refusal("notas.txt: notes need a [fonte: NAME] mark, so that names can be checked")
  })
}

test "notes that can't be read as text are refused" with scenarios {
  with_tool(() => {
    write_file("latin1", [u8('n'), 0xe3, 'o'])
    write_file("utf16", [u8('['), 0, 'o', 0, 'f', 0, 'f', 0, ']', 0])
    expect run_command("terms missing") == refusal("missing: no such file or folder")
    expect run_command("terms latin1") == refusal("latin1: it isn't UTF-8 text")
    expect run_command("terms utf16") == refusal("utf16: it isn't plain UTF-8 text")
  })
}

test "a draft that was saved as RTF is refused" with scenarios {
  draft = `{\rtf1\ansi O dono \'e9 cunhado do secret\'e1rio.}`
  with_tool(() => {
    expect run_on(
      "check materia.txt",
      "{marta}R: [off] O dono é cunhado do secretário. [on]",
      draft,
    ) == refusal("materia.txt: it looks like RTF or HTML; save it as plain text")
  })
}

const leads: List<Text> = ["", "\u{feff}", " \t\r\n\n", "\u{feff}\n\u{a0}\u{feff}\u{2028}"]

test "every command refuses markup in any of its files, whatever blanks it follows" with scenarios {
  markup = each(`{\rtf1 b}`, "<!DOCTYPE html>", "<p>b</p>", "<")

  // WordPad ends a file with a zero byte, and Word saves a web page in Windows-1252.
  ending: List<u8> = each([], [0], [0xe9])
  with_tool(() => {
    write_file("good", "[fonte: Ana] b")
    for lead in leads {
      write_file("bad", concat([lead, markup, " [fonte: Ana] b", ending]))
      for command in ["terms bad", "share bad", "check bad good", "check good good bad"] {
        expect run_command(command)
          == refusal("bad: it looks like RTF or HTML; save it as plain text")
      }
    }
  })
}

test "text that only resembles markup, or has it further down, is read as words" with scenarios {
  text = each("b <p>c</p>", "b\n<p>c</p>", `b {\rtf1 c}`, `{rtf b}`, "> b")
  with_tool(() => {
    write_file("plain", text)
    expect run_command("share plain") == CommandResult { stdout: "{text}\n" }
  })
}
