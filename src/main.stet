// namesakes NAMES REGISTER CENSUS [--tolerance YEARS] [--rulings FILE]
//
// Reads the files, checks them and prints the report. Only this module uses ports.
import cli
import io
import system
import ./findings
import ./input
import ./report
import ./rulings { Tally }
import ./sheet { Mistake }
import ./sightings { Criteria, Tolerance }

// Checks a farm's family register against its censuses, for entries that have fused two people.
data Options {
  names: cli.File,           // CSV with the columns name, genitive, variants
  register: cli.File,        // CSV with the columns id, name, father, mother
  census: cli.File,          // CSV with the columns year, household, name, age, entry
  tolerance: Tolerance = 2,  // how far apart two sightings may put one person's birth
  rulings: cli.File?,        // CSV with the columns ruling, entry, year, household, value
}

Options is cli.Cli {
  names as "NAMES",
  register as "REGISTER",
  census as "CENSUS",
  tolerance as "-t --tolerance YEARS",
  rulings as "--rulings FILE"
}

table Exit     | code: u8 {
  clean        | 0
  has_findings | 1
  bad_input    | 2
  output_lost  | 3
}

type Failure { exit: Exit, message: Text }

fn load<T: Owned>(file: cli.File, parse: fn(Str) -> T fails Mistake) -> T {
  text = io.read_text(file.path()) catch e {
    advice = if e.reason is :not_utf8 { " (save it as \"CSV UTF-8\")" } else { "" }
    fail Failure { exit: :bad_input, message: "{file.text()}: {e.reason}{advice}" }
  }

  parse(text) catch mistake {
    fail Failure { exit: :bad_input, message: "{file.text()}:{mistake.line}: {mistake.message}" }
  }
}

fn run(options: Options) -> Exit {
  forms = load(options.names, input.read_name_forms)
  entries = load(options.register, text => input.read_register(text, forms))
  var farm = load(options.census, text => input.read_census(text, entries, forms))
  tally: Tally? = if options.rulings is some(file) {
    rulings.apply(load(file, input.read_rulings), edit farm)
  } else {
    none
  }

  criteria = Criteria { forms, tolerance: options.tolerance }
  found = findings.of(farm, tally, criteria)
  io.with_stdout(print => print(report.write(found, farm, criteria))) catch e {
    fail Failure { exit: :output_lost, message: "the report is incomplete: {e}" }
  }

  if found.are_clean() { :clean } else { :has_findings }
}

fn main() -> u8 {
  options = cli.read<Options>("namesakes", reject_repeats: true) catch e { return cli.report(e) }
  exit = run(options) catch failure {
    return io.report(failure.exit.code, "namesakes: {system.unquoted_line(failure.message)}")
  }

  exit.code
}
