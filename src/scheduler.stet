// The astronomer's scheduler command, with the values for one run filled in.
import exec
import system
import ./earth { Site }
import ./penalties { Penalty, penalty_text }

const penalty_mark = `{penalty}`
const targets_mark = `{targets}`

// Without that, every run would be the same one.
pub fn passes_penalty(arguments: [Text]) -> Bool {
  arguments.any(argument => argument.contains(penalty_mark))
}

pub fn passes_targets(arguments: [Text]) -> Bool {
  arguments.any(argument => argument.contains(targets_mark))
}

pub fn command(
  program: Setting,
  arguments: [Text],
  targets: Path,
  site: Site,
  penalty: Penalty,
) -> Command {
  words = arguments.map(argument => {
    argument
      .replace(penalty_mark, penalty_text(penalty))
      .replace(`{latitude}`, "{site.latitude}")
      .replace(`{longitude}`, "{site.longitude}")
      .replace(targets_mark, exec.path_argument(targets))  // Last, since a name may have braces.
  })

  exec.any_program(program, words)
}
