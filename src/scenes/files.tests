// How the files are read, and the mistakes in them that stop the run.
import server/scenarios { run_command, write_file }
import ../headers
import ./runs { check, check_jon, files, refusal, with_example }

test "bad input is refused, with its file and line" with scenarios {
  with_example(() => {
    expect run_command("names register x") == refusal("x: no such file or folder")
    expect run_command("names census register")
      == refusal(`census:1: there's no column "id" (this file needs id, name, father, mother)`)
    expect check_jon("1835,Hóll,,30,J\n") == refusal("census:2: the name is blank")

    write_file("names", [u8(0xf3)])
    expect run_command(files) == refusal(`names: it isn't UTF-8 text (save it as "CSV UTF-8")`)
    expect run_command("--help").stdout.contains("usage")
  })
}

test "two quote marks can't swallow a row that has a space, or follows a bare CR" with scenarios {
  rows = each(
    "1840,Hóll,Jón Jónsson,50,A,\"p. 4\n1845,Hóll,Jón Jónsson, 20,A,\"\n",
    "1840,Hóll,Jón Jónsson,50,A,\"\r1845,Hóll,Jón Jónsson,20,A,\"\n",
  )

  with_example(() => {
    write_file("register", "{headers.register}\nA,Jón Jónsson,,\n")
    write_file("census", "{headers.census},source\n1835,Hóll,Jón Jónsson,45,A,p. 3\n{rows}")

    outcome = run_command(files)
    expect outcome.exit_code == 2 and outcome.stdout == ""
    expect outcome.stderr.starts_with("namesakes: census:3: ")
    expect outcome.stderr.contains("put a note on one line")
  })
}

test "a ditto mark as a name in the names file stops the run" with scenarios {
  outcome = check(
    names: ["Jón,Jóns,Jon", `"""",,Joen`, "Sigurður,Sigurðar,Sigurd", `"""",,Sivert`],
    register: ["F,Sivert Pálsson,,", "A,Páll Joensen,F,"],
    census: ["1850,Hóll,Joen Pálsson,30,F", "1855,Hóll,Sivert Pálsson,35,F"],
  )

  expect outcome
    == refusal("names:3: the name has no letter in it (write out what a ditto mark stands for)")
}

test "a ditto mark that's typed as two apostrophes in a household stops the run" with scenarios {
  outcome = check(
    names: ["Jón,Jóns,"],
    register: ["F,Jón Pálsson,,", "C,Páll Jónsson,F,"],
    census: [
      "1850,Hóll,Anna Briem,40,",
      "1850,’’,Páll Jónsson,5,C",
      "1850,Nes,Þóra Briem,40,",
      "1850,’’,Jón Einarsson,40,",
    ],
  )

  expect outcome
    == refusal("census:3: the household is a ditto mark (write out what it stands for)")
}
