// The tests in this folder run the real main on whole cases, and compare all that it prints. Each
// subject has a file.
import server/scenarios { CommandResult, run_command, write_file }
import ../warnings { Problem }

// Each mark takes a line.
pub const marta = "[fonte: Marta Figueiredo]\n"
const joao = "[fonte: João Pires]\n"
pub const ana = "[repórter: Ana Lima]\n"
pub const cast = "{marta}{joao}{ana}"
pub const cast_with_job = "[fonte: Marta Figueiredo, diretora de compras]\n{joao}{ana}"

// Runs the command on notas.txt. The draft is in materia.txt.
pub fn run_on(command: Str, notes: Str, draft: Str = "") -> CommandResult {
  write_file("notas.txt", "{notes}\n")
  write_file("materia.txt", draft)
  run_command("{command} notas.txt")
}

pub fn warned(line: Int, problem: Problem) -> Text {
  "notas.txt:{line}: warning: {problem.message}\n"
}
