// Tests the command line. The tests in scenes/ run the same main, with a file for each topic.
import server/scenarios { CommandResult, run_command, start_command, write_file }
import ./headers
import ./scenes/runs {
  all_clear, check, check_jon, common_names, example_report, files, refusal, reported, ruled_files,
  with_example,
}

test "the example's files give the example's report" with scenarios {
  with_example(() => {
    expect run_command(files) == CommandResult { exit_code: 1, stdout: example_report.utf8_lossy() }
  })
}

test "the tolerance decides whether there's a split" with scenarios {
  with_example(() => {
    rows = "1835,Hóll,Jón Jónsson,30,J\n1845,Hóll,Joen Jonsen,43,J\n"
    expect check_jon(rows).exit_code == 1
    expect check_jon(rows, "--tolerance 3").exit_code == 0
    expect check_jon(rows, "--tolerance -1").exit_code == 2
  })
}

test "bad input is refused, with its file and line" with scenarios {
  with_example(() => {
    expect run_command("names register x") == refusal("x: no such file or folder")
    expect run_command("names census register")
      == refusal(`census:1: there's no column "id" (this file needs id, name, father, mother)`)
    expect check_jon("1835,Hóll,,30,J\n") == refusal("census:2: the name is blank")

    write_file("names", [u8(0xf3)])
    expect run_command(files) == refusal(`names: it isn't UTF-8 text (save it as "CSV UTF-8")`)
    expect run_command("--help").stdout.contains("usage")
  })
}

test "a reader that goes away ends the tool with 141" with scenarios {
  with_example(() => {
    process = start_command(files)
    process.close_output()
    expect process.wait_for_exit(1m) == 141
  })
}

test "two quote marks can't swallow a row that has a space, or follows a bare CR" with scenarios {
  rows = each(
    "1840,Hóll,Jón Jónsson,50,A,\"p. 4\n1845,Hóll,Jón Jónsson, 20,A,\"\n",
    "1840,Hóll,Jón Jónsson,50,A,\"\r1845,Hóll,Jón Jónsson,20,A,\"\n",
  )

  with_example(() => {
    write_file("register", "{headers.register}\nA,Jón Jónsson,,\n")
    write_file("census", "{headers.census},source\n1835,Hóll,Jón Jónsson,45,A,p. 3\n{rows}")

    outcome = run_command(files)
    expect outcome.exit_code == 2 and outcome.stdout == ""
    expect outcome.stderr.starts_with("namesakes: census:3: ")
    expect outcome.stderr.contains("put a note on one line")
  })
}

test "ruling on a slip ends the split, until the age is changed" with scenarios {
  with_example(() => {
    write_file("rulings", "{headers.rulings}\nage,J,1845,Hóll,35\n")
    steady = "1835,Hóll,Jón,35,J\n1840,Hóll,Jón,40,J\n"
    expect check_jon("{steady}1845,Hóll,Jón,35,J").stdout.contains("1 possible slip,")

    summary = """
      Checked 1 entry against 3 census lines, with an age tolerance of 2 years.
      Found 0 likely fused entries, 0 entries with other conflicts and 0 doubtful parents.
      """
    expect check_jon("{steady}1845,Hóll,Jón,35,J", "--rulings rulings")
      == all_clear("{summary}\nApplied 1 of 1 ruling.")

    stale = """
      Applied 0 of 1 ruling.

      RULINGS THAT MATCH NOTHING

      Rulings line 2 (age, J) matches nothing.
      """
    expect check_jon("{steady}1845,Hóll,Jón,45,J", "--rulings rulings")
      == reported("{summary}\n{stale}")
  })
}

test "the rulings file has to be there, but may have no rulings" with scenarios {
  with_example(() => {
    expect run_command(ruled_files) == refusal("rulings: no such file or folder")

    write_file("rulings", headers.rulings)
    printed =
      example_report.utf8_lossy().replace(" parents.\n", " parents.\nApplied 0 of 0 rulings.\n")
    expect run_command(ruled_files) == CommandResult { exit_code: 1, stdout: printed }
  })
}

test "ruled lines are marked, and what else is wrong is still reported" with scenarios {
  outcome = check(
    names: common_names,
    register: ["A,Jón Einarsson,,", "B,Guðrún Jónsdóttir,,"],
    census: [
      "1835,Hóll,Jón Einarsson,35,A",
      "1840,Hóll,Jón Einarsson,45,A",
      "1845,Hóll,Jón Einarsson,40,A",
      "1840,Bakki,Helga Jónsdóttir,30,B",
      "1845,Bakki,Guðrún Jónsdóttir,35,B",
      "1845,Nes,Guðrún Jónsdóttir,35,B",
      "1845,Vík,Guðrún Jónsdóttir,36,B",
    ],
    rulings: """
      {headers.rulings}
      age,A,1840,Hóll,45
      name,B,1840,Bakki,Helga Jónsdóttir
      twice,B,1845,Nes,
      """,
  )

  expect outcome == reported("""
    Checked 2 entries against 7 census lines, with an age tolerance of 2 years.
    Found 1 likely fused entry, 1 entry with other conflicts and 0 doubtful parents.
    Applied 3 of 3 rulings.

    LIKELY FUSED ENTRIES

    Jón Einarsson (A, register line 2) is probably 2 people.
      Person 1, born about 1800:
        census line 2  1835  Hóll  Jón Einarsson  age 35
        census line 3  1840  Hóll  Jón Einarsson  age 45 (slip)
        Census line 3 could also be person 2.
      Person 2, born about 1805:
        census line 4  1845  Hóll  Jón Einarsson  age 40
      Person 1 isn't person 2. Census lines 2 and 4 put the birth in 1800 and in 1805, 5 years apart.

    OTHER CONFLICTS

    Guðrún Jónsdóttir (B, register line 3) has sightings that don't fit.
      census line 5  1840          Bakki  Helga Jónsdóttir (slip)  age 30
      census line 6  1845          Bakki  Guðrún Jónsdóttir        age 35
      census line 7  1845 (twice)  Nes    Guðrún Jónsdóttir        age 35
      census line 8  1845          Vík    Guðrún Jónsdóttir        age 36
      Census lines 6 and 8 are both in the census of 1845.
    """)
}

test "a second count may be a possible slip" with scenarios {
  outcome = check(
    names: common_names,
    register: ["B,Guðrún Jónsdóttir,,"],
    census: [
      "1835,Bakki,Guðrún Jónsdóttir,30,B",
      "1840,Nes,Guðrún Jónsdóttir,35,B",
      "1840,Bakki,Guðrún Jónsdóttir,30,B",
    ],
    rulings: """
      {headers.rulings}
      twice,B,1840,Bakki,
      """,
  )

  expect outcome == reported("""
    Checked 1 entry against 3 census lines, with an age tolerance of 2 years.
    Found 0 likely fused entries, 1 possible slip, 0 entries with other conflicts and 0 doubtful parents.
    Applied 1 of 1 ruling.

    POSSIBLE SLIPS

    Guðrún Jónsdóttir (B, register line 2) may be 2 people.
      Person 1, born about 1805:
        census line 2  1835  Bakki  Guðrún Jónsdóttir  age 30
        census line 3  1840  Nes    Guðrún Jónsdóttir  age 35
      Person 2, born about 1810:
        census line 4  1840 (twice)  Bakki  Guðrún Jónsdóttir  age 30
      Person 1 isn't person 2. Census lines 2 and 4 put the birth in 1805 and in 1810, 5 years apart.
      Or the age on census line 4 is a slip.
    """)
}

test "rulings of every kind may leave nothing to report" with scenarios {
  outcome = check(
    names: common_names,
    register: [
      "A,Jón Einarsson,,",
      "B,Guðrún Jónsdóttir,,",
      "C,Einar Jónsson,A,B",
      "D,Örn Jónsson,,",
      "E,Páll Arnarson,D,",
    ],
    census: [
      "1835,Hóll,Jón Einarsson,45,A",
      "1840,Hóll,Jón Einarsson,50,A",
      "1845,Hóll,Jón Einarsson,35,A",
      "1840,Hóll,[Guðríður] Jónsdóttir,50,B",
      "1845,Hóll,Guðrún Jónsdóttir,55,B",
      "1845,Nes,Guðrún Jónsdóttir,56,B",
      "1845,Hóll,Einar Jónsson,1,C",
    ],
    rulings: """
      note;entry;ruling;year;household;value
      church book, p. 7;A;Age;1845;hóll;35
      ;B;name;1840;Hóll;guðríður jónsdóttir
      ;B;twice;1845;Nes;
      ;C;MOTHER;;;B
      ;E;father;;;D
      ;A;age;1845;Hóll;35
      """,
  )

  expect outcome == all_clear("""
    Checked 5 entries against 7 census lines, with an age tolerance of 2 years.
    Found 0 likely fused entries, 0 entries with other conflicts and 0 doubtful parents.
    Applied 6 of 6 rulings.
    """)
}

test "a confirmed parent is doubted only as a descendant" with scenarios {
  outcome = check(
    names: common_names,
    register: [
      "A,Jón Einarsson,,",
      "B,Guðrún Jónsdóttir,,",
      "C,Einar Jónsson,A,B",
      "D,Sigurður Jónsson,D,",
    ],
    census: [
      "1850,Nes,Jón Einarsson,20,A",
      "1850,Nes,Guðrún Jónsdóttir,22,B",
      "1835,Hóll,Einar Jónsson,4,C",
    ],
    rulings: """
      {headers.rulings}
      father,C,,,A
      age,C,1835,Hóll,4
      father,D,,,D
      """,
  )

  expect outcome == reported("""
    Checked 4 entries against 3 census lines, with an age tolerance of 2 years.
    Found 0 likely fused entries, 0 entries with other conflicts and 2 doubtful parents.
    Applied 3 of 3 rulings.

    DOUBTFUL PARENTS

    Einar Jónsson (C, register line 4) has a doubtful mother, Guðrún Jónsdóttir (B, register line 3).
      The mother can't have been 15 to 50 at the birth:
        census line 4  1835  Hóll  Einar Jónsson      age 4 (slip)
        census line 3  1850  Nes   Guðrún Jónsdóttir  age 22

    Sigurður Jónsson (D, register line 5) has a doubtful father, Sigurður Jónsson (D, register line 5).
      This makes the entry its own ancestor, as when two generations are fused.
    """)
}

test "rulings that match nothing are listed last" with scenarios {
  outcome = check(
    names: common_names,
    register: ["A,Jón Einarsson,,", "B,Guðrún Jónsdóttir,,", "C,Einar Jónsson,A,B"],
    census: [
      "1835,Hóll,Jón Einarsson,35,A",
      "1835,Hóll,Guðrún Jónsdóttir,30,B",
      "1835,Hóll,Einar Jónsson,4,C",
    ],
    rulings: """
      {headers.rulings}
      AGE,A,1835,Hóll,45
      mother,C,,,B
      father,C,,,B
      name,A,1835,Hóll,Joen Einarsson
      twice,Z,1835,Hóll,
      """,
  )

  expect outcome == reported("""
    Checked 3 entries against 3 census lines, with an age tolerance of 2 years.
    Found 0 likely fused entries, 0 entries with other conflicts and 0 doubtful parents.
    Applied 1 of 5 rulings.

    RULINGS THAT MATCH NOTHING

    Rulings line 2 (age, A) matches nothing.

    Rulings line 4 (father, C) matches nothing.

    Rulings line 5 (name, A) matches nothing.

    Rulings line 6 (twice, Z) matches nothing.
    """)
}

test "a cell that a ruling doesn't use stops the run" with scenarios {
  outcome = check(
    names: common_names,
    register: ["A,Jón Einarsson,,", "B,Guðrún Jónsdóttir,,", "C,Einar Jónsson,A,B"],
    census: [
      "1835,Hóll,Jón Einarsson,35,A",
      "1835,Hóll,Guðrún Jónsdóttir,30,B",
      "1835,Hóll,Einar Jónsson,4,C",
    ],
    rulings: """
      {headers.rulings}
      age,A,1835,Hóll,35
      father,C,1835,,A
      """,
  )

  expect outcome == refusal("rulings:3: a father ruling takes no year")
}

test "a name ruling gives the register's middle name, or none" with scenarios {
  outcome = check(
    names: common_names,
    register: ["J,Jón Pétur Einarsson,,", "E,Einar Jónsson,,"],
    census: [
      "1860,Hóll,Jón Páll Einarsson,20,J",
      "1870,Hóll,Jón Ari Einarsson,30,J",
      "1860,Nes,Einar bóndi Jónsson,40,E",
      "1870,Nes,Einar Páll Jónsson,50,E",
    ],
    rulings: """
      {headers.rulings}
      name,J,1860,Hóll,Jón Páll Einarsson
      name,E,1860,Nes,Einar bóndi Jónsson
      """,
  )

  expect outcome == reported("""
    Checked 2 entries against 4 census lines, with an age tolerance of 2 years.
    Found 0 likely fused entries, 1 entry with other conflicts and 0 doubtful parents.
    Applied 2 of 2 rulings.

    OTHER CONFLICTS

    Jón Pétur Einarsson (J, register line 2) has sightings that don't fit.
      census line 2  1860  Hóll  Jón Páll Einarsson (slip)  age 20
      census line 3  1870  Hóll  Jón Ari Einarsson          age 30
      Census lines 2 and 3 have names that aren't listed as variants.
      The name on census line 3 isn't listed as a variant of the register's.
    """)
}

test "a ditto mark as a name in the names file stops the run" with scenarios {
  outcome = check(
    names: ["Jón,Jóns,Jon", `"""",,Joen`, "Sigurður,Sigurðar,Sigurd", `"""",,Sivert`],
    register: ["F,Sivert Pálsson,,", "A,Páll Joensen,F,"],
    census: ["1850,Hóll,Joen Pálsson,30,F", "1855,Hóll,Sivert Pálsson,35,F"],
  )

  expect outcome
    == refusal("names:3: the name has no letter in it (write out what a ditto mark stands for)")
}

test "a ditto mark that's typed as two apostrophes in a household stops the run" with scenarios {
  outcome = check(
    names: ["Jón,Jóns,"],
    register: ["F,Jón Pálsson,,", "C,Páll Jónsson,F,"],
    census: [
      "1850,Hóll,Anna Briem,40,",
      "1850,’’,Páll Jónsson,5,C",
      "1850,Nes,Þóra Briem,40,",
      "1850,’’,Jón Einarsson,40,",
    ],
  )

  expect outcome
    == refusal("census:3: the household is a ditto mark (write out what it stands for)")
}

test "two rulings files stop the run" with scenarios {
  with_example(() => {
    write_file("old.csv", "{headers.rulings}\nage,J,1835,Hóll,45\n")
    write_file("new.csv", "{headers.rulings}\ntwice,J,1835,Hóll,\n")
    options =
      each("--rulings old.csv --rulings new.csv", "--rulings=old.csv -t 3 --rulings old.csv")
    expect check_jon("1835,Hóll,Jón Jónsson,30,J\n", options)
      == refusal("--rulings was given twice (see --help)")
  })
}

test "two tolerances stop the run, by either of the option's names" with scenarios {
  with_example(() => {
    (first, second) = (each("-t", "--tolerance"), each("-t", "--tolerance"))
    expect run_command("{first} 2 {files} {second} {each(2, 3)}")
      == refusal("--tolerance was given twice (see --help)")
  })
}
