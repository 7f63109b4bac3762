// Tests the command line. The tests in scenes/ run the same main, with a file for each topic.
import server/scenarios { CommandResult, run_command, start_command, write_file }
import ./headers
import ./scenes/runs { check_jon, example_report, files, refusal, with_example }

test "the example's files give the example's report" with scenarios {
  with_example(() => {
    expect run_command(files) == CommandResult { exit_code: 1, stdout: example_report.utf8_lossy() }
  })
}

test "the tolerance decides whether there's a split" with scenarios {
  with_example(() => {
    rows = "1835,Hóll,Jón Jónsson,30,J\n1845,Hóll,Joen Jonsen,43,J\n"
    expect check_jon(rows).exit_code == 1
    expect check_jon(rows, "--tolerance 3").exit_code == 0
    expect check_jon(rows, "--tolerance -1").exit_code == 2
  })
}

test "a reader that goes away ends the tool with 141" with scenarios {
  with_example(() => {
    process = start_command(files)
    process.close_output()
    expect process.wait_for_exit(1m) == 141
  })
}

test "two rulings files stop the run" with scenarios {
  with_example(() => {
    write_file("old.csv", "{headers.rulings}\nage,J,1835,Hóll,45\n")
    write_file("new.csv", "{headers.rulings}\ntwice,J,1835,Hóll,\n")
    options =
      each("--rulings old.csv --rulings new.csv", "--rulings=old.csv -t 3 --rulings old.csv")
    expect check_jon("1835,Hóll,Jón Jónsson,30,J\n", options)
      == refusal("--rulings was given twice (see --help)")
  })
}

test "two tolerances stop the run, by either of the option's names" with scenarios {
  with_example(() => {
    (first, second) = (each("-t", "--tolerance"), each("-t", "--tolerance"))
    expect run_command("{first} 2 {files} {second} {each(2, 3)}")
      == refusal("--tolerance was given twice (see --help)")
  })
}
