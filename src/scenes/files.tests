// How the files are read, and the mistakes in them that stop the run.
import server/scenarios { run_command, write_file }
import ../headers
import ./runs { check, check_jon, common_names, files, refusal, reported, with_example }

test "bad input is refused, with its file and line" with scenarios {
  with_example(() => {
    expect run_command("names register x") == refusal("x: no such file or folder")
    expect run_command("names census register")
      == refusal(`census:1: there's no column "id" (this file needs id, name, father, mother)`)
    expect check_jon("1835,Hóll,,30,J\n") == refusal("census:2: the name is blank")

    write_file("names", [u8(0xf3)])
    expect run_command(files) == refusal(`names: it isn't UTF-8 text (save it as "CSV UTF-8")`)
    expect run_command("--help").stdout.contains("usage")
  })
}

test "two quote marks can't swallow a row that has a space, or follows a bare CR" with scenarios {
  rows = each(
    "1840,Hóll,Jón Jónsson,50,A,\"p. 4\n1845,Hóll,Jón Jónsson, 20,A,\"\n",
    "1840,Hóll,Jón Jónsson,50,A,\"\r1845,Hóll,Jón Jónsson,20,A,\"\n",
  )

  with_example(() => {
    write_file("register", "{headers.register}\nA,Jón Jónsson,,\n")
    write_file("census", "{headers.census},source\n1835,Hóll,Jón Jónsson,45,A,p. 3\n{rows}")

    outcome = run_command(files)
    expect outcome.exit_code == 2 and outcome.stdout == ""
    expect outcome.stderr.starts_with("namesakes: census:3: ")
    expect outcome.stderr.contains("put a note on one line")
  })
}

test "a ditto mark as a name in the names file stops the run" with scenarios {
  outcome = check(
    names: ["Jón,Jóns,Jon", `"""",,Joen`, "Sigurður,Sigurðar,Sigurd", `"""",,Sivert`],
    register: ["F,Sivert Pálsson,,", "A,Páll Joensen,F,"],
    census: ["1850,Hóll,Joen Pálsson,30,F", "1855,Hóll,Sivert Pálsson,35,F"],
  )

  expect outcome
    == refusal("names:3: the name has no letter in it (write out what a ditto mark stands for)")
}

test "a ditto mark that's typed as two apostrophes in a household stops the run" with scenarios {
  outcome = check(
    names: ["Jón,Jóns,"],
    register: ["F,Jón Pálsson,,", "C,Páll Jónsson,F,"],
    census: [
      "1850,Hóll,Anna Briem,40,",
      "1850,’’,Páll Jónsson,5,C",
      "1850,Nes,Þóra Briem,40,",
      "1850,’’,Jón Einarsson,40,",
    ],
  )

  expect outcome
    == refusal("census:3: the household is a ditto mark (write out what it stands for)")
}

test "each file may have its own separator, order of columns and blank rows" with scenarios {
  census: List<Text> = [
    "\u{feff}entry\tAge\tnote\tname\thousehold\tyear",
    "J\t40\t\"torn,\r\nfaded\"\tJón Einarsson\tHóll\t1840",
    "\t\t",
    "J\t 41 \t\tJoen Einarsson\tNes\t1840",
  ]

  with_example(() => {
    write_file("register", "\nMother;Father;Name;ID\n;;Jón Einarsson;J\n")
    write_file("census", "{census.join("\r\n")}\r\n")
    expect run_command(files) == reported("""
      Checked 1 entry against 2 census lines, with an age tolerance of 2 years.
      Found 0 likely fused entries, 1 entry with other conflicts and 0 doubtful parents.

      OTHER CONFLICTS

      Jón Einarsson (J, register line 3) has sightings that don't fit.
        census line 2  1840  Hóll  Jón Einarsson   age 40
        census line 5  1840  Nes   Joen Einarsson  age 41
        Census lines 2 and 5 are both in the census of 1840.
      """)
  })
}

test "a household may have quotes in its label, but Unicode's ditto mark stops the run"
    with scenarios {
  outcome = check(names: common_names, register: ["J,Jón Einarsson,,"], census: [
    "1850,Hóll „efri“,Jón Einarsson,40,J",
    "1850,\u{3003},Anna Jónsdóttir,5,",
  ])

  expect outcome
    == refusal("census:3: the household is a ditto mark (write out what it stands for)")
}

test "a parent may come later in the register, but their id has to match in case too"
    with scenarios {
  outcome = check(
    names: common_names,
    register: ["A,Páll Jónsson,J,", "J,Jón Einarsson,,", "B,Anna Jónsdóttir,j,"],
    census: [],
  )

  expect outcome == refusal(`register:4: the father "j" isn't an id in the register`)
}
