// Runs the real main on a simulated machine, for src/main.tests and the tests in this folder.
import server/scenarios { CommandResult, run_command, write_file }
import ../headers
import ../main

const example_names: [u8] = embed "../../example/names.csv"
const example_register: [u8] = embed "../../example/register.csv"
const example_census: [u8] = embed "../../example/census.csv"
pub const example_report: [u8] = embed "../../example/report.txt"

pub const files = "names register census"
pub const ruled_files = "names register census --rulings rulings"

// The rows of a names file, for the tests that don't need one of their own.
pub const common_names: List<Text> = [
  "Anna,Önnu,",
  "Einar,Einars,",
  "Guðrún,Guðrúnar,Gudrun",
  "Helga,Helgu,",
  "Jón,Jóns,Jon Joen",
  "Páll,Páls,",
  "Pétur,Péturs,",
  "Sigurður,Sigurðar Sigurðs,Sivert",
]

// Runs the scene on a machine that has the example's three files.
pub fn with_example(scene: fn()) {
  scenarios.run(
    main.main,
    autostart: false,
    files: [("names", example_names), ("register", example_register), ("census", example_census)],
    scene,
  )
}

// Runs the tool on a register that has only the entry J.
pub fn check_jon(census_rows: Str, options: Str = "") -> CommandResult {
  write_file("register", "{headers.register}\nJ,Jón Jónsson,,\n")
  write_file("census", "{headers.census}\n{census_rows}")
  run_command("{files} {options}")
}

// Runs the tool on these rows, each file's from line 2 on. `rulings` is a whole file.
pub fn check(
  names: [Text],
  register: [Text],
  census: [Text],
  rulings: Str? = none,
  options: Str = "",
) -> CommandResult {
  var outcome = CommandResult {}
  with_example(() => {
    write_file("names", "{headers.names}\n{names.join("\n")}")
    write_file("register", "{headers.register}\n{register.join("\n")}")
    write_file("census", "{headers.census}\n{census.join("\n")}")
    if rulings is some(text) { write_file("rulings", text) }
    outcome = run_command("{if rulings is none { files } else { ruled_files }} {options}")
  })

  outcome
}

// These are the three ways that a run ends. A report is given without its last line break.
pub fn all_clear(report: Str) -> CommandResult {
  CommandResult { exit_code: 0, stdout: "{report}\n" }
}

pub fn reported(report: Str) -> CommandResult {
  CommandResult { exit_code: 1, stdout: "{report}\n" }
}

pub fn refusal(message: Str) -> CommandResult {
  CommandResult { exit_code: 2, stderr: "namesakes: {message}\n" }
}
