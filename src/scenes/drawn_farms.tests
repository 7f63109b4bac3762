// Draws whole farms, and checks each report against the model in src/model.tests.
import server/scenarios { CommandResult, run_command, write_file }
import ../drawn { Sample }
import ../model
import ./runs { files, ruled_files, with_example }

fn check_sample(farm: Sample) -> CommandResult {
  write_file("names", farm.names_file)
  write_file("register", farm.register_file)
  write_file("census", farm.census_file)
  write_file("rulings", farm.rulings_file)
  outcome =
    run_command("{if farm.rulings is none { files } else { ruled_files }} -t {farm.tolerance}")
  expect outcome.stderr == ""
  has_findings = model.check_report(outcome.stdout, farm)
  expect outcome.exit_code == if has_findings { 1 } else { 0 }
  outcome
}

test "a drawn farm's report is the model's" (seed: u64) with scenarios {
  with_example(() => { _ = check_sample(Sample(seed)) })
}

test "the drawn farms have every kind of finding" with scenarios {
  with_example(() => {
    var printed = ""
    for seed in 0..1000 { printed.add(check_sample(Sample(u64(seed))).stdout) }
    kinds = [
      "probably 3 people",
      "may be 2 people",
      "could also be",
      "of unknown age",
      "put the birth by",
      "or later, ",
      "are both in",
      "have names that aren't",
      "variant of the register's",
      "Probably the parent",
      "In the register",
      "In the census",
      "of the other sex",
      "at the birth",
      "father can't have been",
      "mother can't have been",
      "after the child",
      "its own ancestor",
      "father, but lives with a likelier one, entry",
      "mother, but lives with a likelier one",
      "who has no entry",
      "list the genitive",
    ]
    expect kinds.filter(kind => not printed.contains(kind)) == []
  })
}

test "a drawn farm's report is the model's, with drawn rulings" (seed: u64) with scenarios {
  with_example(() => { _ = check_sample(Sample(seed).with_rulings(seed)) })
}

test "the drawn rulings are of every kind" with scenarios {
  set_time_limit(120s)
  with_example(() => {
    var printed = ""
    for seed in 0..500 {
      printed.add(check_sample(Sample(u64(seed)).with_rulings(u64(seed))).stdout)
    }

    kinds = [
      "(twice)", "(slip)  ", "(slip)\n", "is a slip", "(age, ", "(name, ", "(twice, ", "(father, ",
      "(mother, ",
    ]
    expect kinds.filter(kind => not printed.contains(kind)) == []
  })
}

test "a drawn farm's report is the model's, with middle names" (seed: u64) with scenarios {
  farm = Sample(seed, has_middle_names: true)
  with_example(() => {
    _ = check_sample(farm)
    _ = check_sample(farm.with_rulings(seed))
  })
}

// The model looks at a title only to print a name, or to match a ruling on it.
test "a drawn farm's report is the model's, with titles" (seed: u64, has_middle_names: Bool)
    with scenarios {
  farm = Sample(seed, has_middle_names, has_titles: true)
  with_example(() => {
    _ = check_sample(farm)
    _ = check_sample(farm.with_rulings(seed))
  })
}

// Returns the id of the child and of the parent in each doubt.
fn doubted_ids(printed: Str) -> List<Text> {
  printed.lines()
    .filter(line => line.contains("has a doubtful"))
    .map(
      line => line.words()
        .filter(word => word is "father," | "mother," or word.starts_with("(E"))
        .join(" ")
    )
}

test "middle names change a drawn farm's conflicts, but never which parents are doubted"
    with scenarios {
  set_time_limit(120s)
  with_example(() => {
    var changed = 0, doubts = 0
    for seed in 0..300 {
      plain = check_sample(Sample(u64(seed))).stdout
      named = check_sample(Sample(u64(seed), has_middle_names: true)).stdout
      expect doubted_ids(named) == doubted_ids(plain)
      doubts += doubted_ids(plain).size
      if named.count("isn't listed as a variant") > plain.count("isn't listed as a variant") {
        changed += 1
      }
    }

    expect changed >= 50 and doubts >= 100
  })
}
