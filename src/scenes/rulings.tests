// What each ruling settles, and what happens to one that matches nothing.
import server/scenarios { CommandResult, run_command, write_file }
import ../headers
import ./runs {
  all_clear, check, check_jon, common_names, example_report, refusal, reported, ruled_files,
  with_example,
}

test "the rulings file has to be there, but may have no rulings" with scenarios {
  with_example(() => {
    expect run_command(ruled_files) == refusal("rulings: no such file or folder")

    write_file("rulings", headers.rulings)
    printed =
      example_report.utf8_lossy().replace(" parents.\n", " parents.\nApplied 0 of 0 rulings.\n")
    expect run_command(ruled_files) == CommandResult { exit_code: 1, stdout: printed }
  })
}

test "ruling on a slip ends the split, until the age is changed" with scenarios {
  with_example(() => {
    write_file("rulings", "{headers.rulings}\nage,J,1845,Hóll,35\n")
    steady = "1835,Hóll,Jón,35,J\n1840,Hóll,Jón,40,J\n"
    expect check_jon("{steady}1845,Hóll,Jón,35,J").stdout.contains("1 possible slip,")

    summary = """
      Checked 1 entry against 3 census lines, with an age tolerance of 2 years.
      Found 0 likely fused entries, 0 entries with other conflicts and 0 doubtful parents.
      """
    expect check_jon("{steady}1845,Hóll,Jón,35,J", "--rulings rulings")
      == all_clear("{summary}\nApplied 1 of 1 ruling.")

    stale = """
      Applied 0 of 1 ruling.

      RULINGS THAT MATCH NOTHING

      Rulings line 2 (age, J) matches nothing.
      """
    expect check_jon("{steady}1845,Hóll,Jón,45,J", "--rulings rulings")
      == reported("{summary}\n{stale}")
  })
}

test "ruled lines are marked, and what else is wrong is still reported" with scenarios {
  outcome = check(
    names: common_names,
    register: ["A,Jón Einarsson,,", "B,Guðrún Jónsdóttir,,"],
    census: [
      "1835,Hóll,Jón Einarsson,35,A",
      "1840,Hóll,Jón Einarsson,45,A",
      "1845,Hóll,Jón Einarsson,40,A",
      "1840,Bakki,Helga Jónsdóttir,30,B",
      "1845,Bakki,Guðrún Jónsdóttir,35,B",
      "1845,Nes,Guðrún Jónsdóttir,35,B",
      "1845,Vík,Guðrún Jónsdóttir,36,B",
    ],
    rulings: """
      {headers.rulings}
      age,A,1840,Hóll,45
      name,B,1840,Bakki,Helga Jónsdóttir
      twice,B,1845,Nes,
      """,
  )

  expect outcome == reported("""
    Checked 2 entries against 7 census lines, with an age tolerance of 2 years.
    Found 1 likely fused entry, 1 entry with other conflicts and 0 doubtful parents.
    Applied 3 of 3 rulings.

    LIKELY FUSED ENTRIES

    Jón Einarsson (A, register line 2) is probably 2 people.
      Person 1, born about 1800:
        census line 2  1835  Hóll  Jón Einarsson  age 35
        census line 3  1840  Hóll  Jón Einarsson  age 45 (slip)
        Census line 3 could also be person 2.
      Person 2, born about 1805:
        census line 4  1845  Hóll  Jón Einarsson  age 40
      Person 1 isn't person 2. Census lines 2 and 4 put the birth in 1800 and in 1805, 5 years apart.

    OTHER CONFLICTS

    Guðrún Jónsdóttir (B, register line 3) has sightings that don't fit.
      census line 5  1840          Bakki  Helga Jónsdóttir (slip)  age 30
      census line 6  1845          Bakki  Guðrún Jónsdóttir        age 35
      census line 7  1845 (twice)  Nes    Guðrún Jónsdóttir        age 35
      census line 8  1845          Vík    Guðrún Jónsdóttir        age 36
      Census lines 6 and 8 are both in the census of 1845.
    """)
}

test "a second count may be a possible slip" with scenarios {
  outcome = check(
    names: common_names,
    register: ["B,Guðrún Jónsdóttir,,"],
    census: [
      "1835,Bakki,Guðrún Jónsdóttir,30,B",
      "1840,Nes,Guðrún Jónsdóttir,35,B",
      "1840,Bakki,Guðrún Jónsdóttir,30,B",
    ],
    rulings: """
      {headers.rulings}
      twice,B,1840,Bakki,
      """,
  )

  expect outcome == reported("""
    Checked 1 entry against 3 census lines, with an age tolerance of 2 years.
    Found 0 likely fused entries, 1 possible slip, 0 entries with other conflicts and 0 doubtful parents.
    Applied 1 of 1 ruling.

    POSSIBLE SLIPS

    Guðrún Jónsdóttir (B, register line 2) may be 2 people.
      Person 1, born about 1805:
        census line 2  1835  Bakki  Guðrún Jónsdóttir  age 30
        census line 3  1840  Nes    Guðrún Jónsdóttir  age 35
      Person 2, born about 1810:
        census line 4  1840 (twice)  Bakki  Guðrún Jónsdóttir  age 30
      Person 1 isn't person 2. Census lines 2 and 4 put the birth in 1805 and in 1810, 5 years apart.
      Or the age on census line 4 is a slip.
    """)
}

test "a name ruling gives the register's middle name, or none" with scenarios {
  outcome = check(
    names: common_names,
    register: ["J,Jón Pétur Einarsson,,", "E,Einar Jónsson,,"],
    census: [
      "1860,Hóll,Jón Páll Einarsson,20,J",
      "1870,Hóll,Jón Ari Einarsson,30,J",
      "1860,Nes,Einar bóndi Jónsson,40,E",
      "1870,Nes,Einar Páll Jónsson,50,E",
    ],
    rulings: """
      {headers.rulings}
      name,J,1860,Hóll,Jón Páll Einarsson
      name,E,1860,Nes,Einar bóndi Jónsson
      """,
  )

  expect outcome == reported("""
    Checked 2 entries against 4 census lines, with an age tolerance of 2 years.
    Found 0 likely fused entries, 1 entry with other conflicts and 0 doubtful parents.
    Applied 2 of 2 rulings.

    OTHER CONFLICTS

    Jón Pétur Einarsson (J, register line 2) has sightings that don't fit.
      census line 2  1860  Hóll  Jón Páll Einarsson (slip)  age 20
      census line 3  1870  Hóll  Jón Ari Einarsson          age 30
      Census lines 2 and 3 have names that aren't listed as variants.
      The name on census line 3 isn't listed as a variant of the register's.
    """)
}

test "a confirmed parent is doubted only as a descendant" with scenarios {
  outcome = check(
    names: common_names,
    register: [
      "A,Jón Einarsson,,",
      "B,Guðrún Jónsdóttir,,",
      "C,Einar Jónsson,A,B",
      "D,Sigurður Jónsson,D,",
    ],
    census: [
      "1850,Nes,Jón Einarsson,20,A",
      "1850,Nes,Guðrún Jónsdóttir,22,B",
      "1835,Hóll,Einar Jónsson,4,C",
    ],
    rulings: """
      {headers.rulings}
      father,C,,,A
      age,C,1835,Hóll,4
      father,D,,,D
      """,
  )

  expect outcome == reported("""
    Checked 4 entries against 3 census lines, with an age tolerance of 2 years.
    Found 0 likely fused entries, 0 entries with other conflicts and 2 doubtful parents.
    Applied 3 of 3 rulings.

    DOUBTFUL PARENTS

    Einar Jónsson (C, register line 4) has a doubtful mother, Guðrún Jónsdóttir (B, register line 3).
      The mother can't have been 15 to 50 at the birth:
        census line 4  1835  Hóll  Einar Jónsson      age 4 (slip)
        census line 3  1850  Nes   Guðrún Jónsdóttir  age 22

    Sigurður Jónsson (D, register line 5) has a doubtful father, Sigurður Jónsson (D, register line 5).
      This makes the entry its own ancestor, as when two generations are fused.
    """)
}

test "rulings of every kind may leave nothing to report" with scenarios {
  outcome = check(
    names: common_names,
    register: [
      "A,Jón Einarsson,,",
      "B,Guðrún Jónsdóttir,,",
      "C,Einar Jónsson,A,B",
      "D,Örn Jónsson,,",
      "E,Páll Arnarson,D,",
    ],
    census: [
      "1835,Hóll,Jón Einarsson,45,A",
      "1840,Hóll,Jón Einarsson,50,A",
      "1845,Hóll,Jón Einarsson,35,A",
      "1840,Hóll,[Guðríður] Jónsdóttir,50,B",
      "1845,Hóll,Guðrún Jónsdóttir,55,B",
      "1845,Nes,Guðrún Jónsdóttir,56,B",
      "1845,Hóll,Einar Jónsson,1,C",
    ],
    rulings: """
      note;entry;ruling;year;household;value
      church book, p. 7;A;Age;1845;hóll;35
      ;B;name;1840;Hóll;guðríður jónsdóttir
      ;B;twice;1845;Nes;
      ;C;MOTHER;;;B
      ;E;father;;;D
      ;A;age;1845;Hóll;35
      """,
  )

  expect outcome == all_clear("""
    Checked 5 entries against 7 census lines, with an age tolerance of 2 years.
    Found 0 likely fused entries, 0 entries with other conflicts and 0 doubtful parents.
    Applied 6 of 6 rulings.
    """)
}

test "rulings that match nothing are listed last" with scenarios {
  outcome = check(
    names: common_names,
    register: ["A,Jón Einarsson,,", "B,Guðrún Jónsdóttir,,", "C,Einar Jónsson,A,B"],
    census: [
      "1835,Hóll,Jón Einarsson,35,A",
      "1835,Hóll,Guðrún Jónsdóttir,30,B",
      "1835,Hóll,Einar Jónsson,4,C",
    ],
    rulings: """
      {headers.rulings}
      AGE,A,1835,Hóll,45
      mother,C,,,B
      father,C,,,B
      name,A,1835,Hóll,Joen Einarsson
      twice,Z,1835,Hóll,
      """,
  )

  expect outcome == reported("""
    Checked 3 entries against 3 census lines, with an age tolerance of 2 years.
    Found 0 likely fused entries, 0 entries with other conflicts and 0 doubtful parents.
    Applied 1 of 5 rulings.

    RULINGS THAT MATCH NOTHING

    Rulings line 2 (age, A) matches nothing.

    Rulings line 4 (father, C) matches nothing.

    Rulings line 5 (name, A) matches nothing.

    Rulings line 6 (twice, Z) matches nothing.
    """)
}

test "a cell that a ruling doesn't use stops the run" with scenarios {
  outcome = check(
    names: common_names,
    register: ["A,Jón Einarsson,,", "B,Guðrún Jónsdóttir,,", "C,Einar Jónsson,A,B"],
    census: [
      "1835,Hóll,Jón Einarsson,35,A",
      "1835,Hóll,Guðrún Jónsdóttir,30,B",
      "1835,Hóll,Einar Jónsson,4,C",
    ],
    rulings: """
      {headers.rulings}
      age,A,1835,Hóll,35
      father,C,1835,,A
      """,
  )

  expect outcome == refusal("rulings:3: a father ruling takes no year")
}
