// README.md's example runs as it's shown.
import server/scenarios { run_command, write_file }
import ../main { with_tool }

const readme: [u8] = embed "../../README.md"
const notes: [u8] = embed "../../examples/notas.txt"
const draft: [u8] = embed "../../examples/materia.txt"

fn is_shown(text: Str) -> Bool {
  indented = text.lines().map(line => "    {line}".trim_end() + "\n").join("")
  readme.contains("\n\n{indented}\n")
}

test "README.md has the example's files, and what the commands print for them" with scenarios {
  expect is_shown(notes.utf8_lossy()) and is_shown(draft.utf8_lossy())
  command = each("share examples/notas.txt", "check examples/materia.txt examples/notas.txt")
  with_tool(() => {
    write_file("examples/notas.txt", notes)
    write_file("examples/materia.txt", draft)
    ran = run_command(command)
    expect is_shown("$ out/combinado {command}\n{ran.stderr}{ran.stdout}")
  })
}
