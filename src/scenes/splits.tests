// When ages split an entry, who gets each sighting and child, and when it's only a possible slip.
import server/scenarios { run_command, write_file }
import ../headers
import ./runs { check, common_names, files, reported, with_example }

test "a blank age doesn't let a man live for 258 years" with scenarios {
  outcome = check(
    names: common_names,
    register: ["A,Jón Jónsson,,", "B,Sigurður Jónsson,,"],
    census: [
      "1703,Hóll,Jón Jónsson,60,A",
      "1901,Hóll,Jón Jónsson,,A",
      "1801,Hóll,Sigurður Jónsson,60,B",
      "1845,Bakki,Sigurður Jónsson,20,B",
      "1880,Nes,Sigurður Jónsson,,B",
    ],
  )

  expect outcome == reported("""
    Checked 2 entries against 5 census lines, with an age tolerance of 2 years.
    Found 2 likely fused entries, 0 entries with other conflicts and 0 doubtful parents.

    LIKELY FUSED ENTRIES

    Jón Jónsson (A, register line 2) is probably 2 people.
      Person 1, born about 1643:
        census line 2  1703  Hóll  Jón Jónsson  age 60
      Person 2, of unknown age:
        census line 3  1901  Hóll  Jón Jónsson  no age
      Person 1 isn't person 2. Census lines 2 and 3 put the birth in 1643 and in 1791 or later, 148 years apart.

    Sigurður Jónsson (B, register line 3) is probably 2 people.
      Person 1, born about 1741:
        census line 4  1801  Hóll  Sigurður Jónsson  age 60
      Person 2, born about 1825:
        census line 5  1845  Bakki  Sigurður Jónsson  age 20
        census line 6  1880  Nes    Sigurður Jónsson  no age
      Person 1 isn't person 2. Census lines 4 and 5 put the birth in 1741 and in 1825, 84 years apart.
    """)
}

test "two blank ages conflict beyond 110 years and the tolerance" with scenarios {
  census = """
    {headers.census},note
    1801,Hóll,Jón Jónsson,33,A,
    1880,Hóll,Jón Jónsson,,A,
    1703,Nes,Páll Jónsson,,B,
    1816,Nes,Páll Jónsson,,B,
    1801,Bakki,Anna Jónsdóttir,10,C,"torn, faded, stained,
    and in part, lost"
    """
  printed = """
    Checked 3 entries against 5 census lines, with an age tolerance of 2 years.
    Found 1 likely fused entry, 0 entries with other conflicts and 0 doubtful parents.

    LIKELY FUSED ENTRIES

    Páll Jónsson (B, register line 3) is probably 2 people.
      Person 1, of unknown age:
        census line 4  1703  Nes  Páll Jónsson  no age
      Person 2, of unknown age:
        census line 5  1816  Nes  Páll Jónsson  no age
      Person 1 isn't person 2. Census lines 4 and 5 put the birth by 1703 and in 1706 or later, 3 years apart.
    """
  with_example(() => {
    write_file("names", "{headers.names}\n{common_names.join("\n")}")
    write_file(
      "register",
      "{headers.register}\nA,Jón Jónsson,,\nB,Páll Jónsson,,\nC,Anna Jónsdóttir,,\n",
    )
    write_file("census", census)
    expect run_command(files) == reported(printed)
  })
}

test "a split that one age explains is a possible slip" with scenarios {
  outcome = check(
    names: common_names,
    register: ["A,Jón Einarsson,,", "B,Guðrún Jónsdóttir,,", "C,Einar Jónsson,,"],
    census: [
      "1835,Hóll,Jón Einarsson,35,A",
      "1840,Hóll,Jón Einarsson,40,A",
      "1845,HÓLL,Jón Einarsson,35,A",
      "1835,Bakki,Guðrún Jónsdóttir,30,B",
      "1840,Bakki,Guðrún Jónsdóttir,35,B",
      "1845,Bakki,Guðrún Jónsdóttir,29,B",
      "1845,Nes,Einar Jónsson,22,C",
      "1840,Nes,Einar Jónsson,18,C",
      "1835,Nes,Einar Jónsson,15,C",
    ],
  )

  expect outcome == reported("""
    Checked 3 entries against 9 census lines, with an age tolerance of 2 years.
    Found 1 likely fused entry, 2 possible slips, 0 entries with other conflicts and 0 doubtful parents.

    LIKELY FUSED ENTRIES

    Guðrún Jónsdóttir (B, register line 3) is probably 2 people.
      Person 1, born about 1805:
        census line 5  1835  Bakki  Guðrún Jónsdóttir  age 30
        census line 6  1840  Bakki  Guðrún Jónsdóttir  age 35
      Person 2, born about 1816:
        census line 7  1845  Bakki  Guðrún Jónsdóttir  age 29
      Person 1 isn't person 2. Census lines 5 and 7 put the birth in 1805 and in 1816, 11 years apart.

    POSSIBLE SLIPS

    Jón Einarsson (A, register line 2) may be 2 people.
      Person 1, born about 1800:
        census line 2  1835  Hóll  Jón Einarsson  age 35
        census line 3  1840  Hóll  Jón Einarsson  age 40
      Person 2, born about 1810:
        census line 4  1845  HÓLL  Jón Einarsson  age 35
      Person 1 isn't person 2. Census lines 2 and 4 put the birth in 1800 and in 1810, 10 years apart.
      Or the age on census line 4 is a slip.

    Einar Jónsson (C, register line 4) may be 2 people.
      Person 1, born about 1820-1822:
        census line 10  1835  Nes  Einar Jónsson  age 15
        census line 9   1840  Nes  Einar Jónsson  age 18
        Census line 9 could also be person 2.
      Person 2, born about 1823:
        census line 8  1845  Nes  Einar Jónsson  age 22
      Person 1 isn't person 2. Census lines 10 and 8 put the birth in 1820 and in 1823, 3 years apart.
      Or the age on census line 8 is a slip.
      Or the age on census line 10 is a slip.
    """)
}

test "a split is no slip after a move, or if a blank age would leave a conflict" with scenarios {
  outcome = check(
    names: common_names,
    register: ["A,Jón Einarsson,,", "B,Guðrún Jónsdóttir,,", "C,Einar Jónsson,,"],
    census: [
      "1835,Hóll,Jón Einarsson,35,A",
      "1840,Hóll,Jón Einarsson,40,A",
      "1845,Nes,Jón Einarsson,40,A",
      "1835,Bakki,Guðrún Jónsdóttir,30,B",
      "1840,Bakki,Guðrún Jónsdóttir,35,B",
      "1840,Bakki,Guðrún Jónsdóttir,30,B",
      "1835,Nes,Einar Jónsson,2,C",
      "1845,Nes,Einar Jónsson,5,C",
      "1850,Nes,Einar Jónsson,10,C",
    ],
  )

  expect outcome == reported("""
    Checked 3 entries against 9 census lines, with an age tolerance of 2 years.
    Found 3 likely fused entries, 0 entries with other conflicts and 0 doubtful parents.

    LIKELY FUSED ENTRIES

    Jón Einarsson (A, register line 2) is probably 2 people.
      Person 1, born about 1800:
        census line 2  1835  Hóll  Jón Einarsson  age 35
        census line 3  1840  Hóll  Jón Einarsson  age 40
      Person 2, born about 1805:
        census line 4  1845  Nes  Jón Einarsson  age 40
      Person 1 isn't person 2. Census lines 2 and 4 put the birth in 1800 and in 1805, 5 years apart.

    Guðrún Jónsdóttir (B, register line 3) is probably 2 people.
      Person 1, born about 1805:
        census line 5  1835  Bakki  Guðrún Jónsdóttir  age 30
        census line 6  1840  Bakki  Guðrún Jónsdóttir  age 35
      Person 2, born about 1810:
        census line 7  1840  Bakki  Guðrún Jónsdóttir  age 30
      Person 1 isn't person 2. Census lines 5 and 7 put the birth in 1805 and in 1810, 5 years apart.

    Einar Jónsson (C, register line 4) is probably 2 people.
      Person 1, born about 1833:
        census line 8  1835  Nes  Einar Jónsson  age 2
      Person 2, born about 1840:
        census line 9   1845  Nes  Einar Jónsson  age 5
        census line 10  1850  Nes  Einar Jónsson  age 10
      Person 1 isn't person 2. Census lines 8 and 9 put the birth in 1833 and in 1840, 7 years apart.
    """)
}

test "a split is no slip if middle names would still conflict" with scenarios {
  outcome = check(names: common_names, register: ["J,Jón Einarsson,,"], census: [
    "1850,Hóll,Jón Pétur Einarsson,10,J",
    "1855,Hóll,Jón Einarsson,15,J",
    "1860,Hóll,Jón Páll Einarsson,14,J",
  ])

  expect outcome == reported("""
    Checked 1 entry against 3 census lines, with an age tolerance of 2 years.
    Found 1 likely fused entry, 0 entries with other conflicts and 0 doubtful parents.

    LIKELY FUSED ENTRIES

    Jón Einarsson (J, register line 2) is probably 2 people.
      Person 1, born about 1840:
        census line 2  1850  Hóll  Jón Pétur Einarsson  age 10
        census line 3  1855  Hóll  Jón Einarsson        age 15
      Person 2, born about 1846:
        census line 4  1860  Hóll  Jón Páll Einarsson  age 14
      Person 1 isn't person 2. Census lines 2 and 4 put the birth in 1840 and in 1846, 6 years apart.
    """)
}

test "each person of a split is shown with the child who shared their household" with scenarios {
  register = """
    {headers.register}
    J,Jón Einarsson,,
    S,Sigurður Jónsson,J,
    H,Helga Jónsdóttir,J,
    """
  census = """
    {headers.census},source
    1816,Hóll,Jón Einarsson,40,J,p. 3
    1816,Hóll,Sivert Joensen,10,S,p. 3
    1845,Hóll,Sigurður Jónsson,39,S,p. 14
    1845,Hóll,Jón Einarsson,12,J,p. 14
    1860,Nes,Joen Einarsson,27,J,
    1860,Nes,Helga Jónsdóttir,2,H,p. 9
    """
  with_example(() => {
    write_file("register", register)
    write_file("census", census)
    expect run_command(files) == reported("""
      Checked 3 entries against 6 census lines, with an age tolerance of 2 years.
      Found 1 likely fused entry, 0 entries with other conflicts and 0 doubtful parents.

      LIKELY FUSED ENTRIES

      Jón Einarsson (J, register line 2) is probably 2 people.
        Person 1, born about 1776:
          census line 2  1816  Hóll  Jón Einarsson  age 40  p. 3
          Probably the parent of Sigurður Jónsson (S, register line 3), who shared a household.
        Person 2, born about 1833:
          census line 5  1845  Hóll  Jón Einarsson   age 12  p. 14
          census line 6  1860  Nes   Joen Einarsson  age 27
          Probably the parent of Helga Jónsdóttir (H, register line 4), who shared a household.
        Person 1 isn't person 2. Census lines 2 and 5 put the birth in 1776 and in 1833, 57 years apart.
      """)
  })
}

test "a blank age in a new household goes to the eldest person that it fits" with scenarios {
  outcome = check(
    names: common_names,
    register: ["J,Jón Einarsson,,"],
    census: [
      "1835,Hóll,Jón Einarsson,35,J",
      "1840,Nes,Jón Einarsson,38,J",
      "1845,Vík,Jón Einarsson,41,J",
      "1850,Gil,Jón Einarsson,,J",
    ],
    options: "-t 1",
  )

  expect outcome == reported("""
    Checked 1 entry against 4 census lines, with an age tolerance of 1 year.
    Found 1 likely fused entry, 0 entries with other conflicts and 0 doubtful parents.

    LIKELY FUSED ENTRIES

    Jón Einarsson (J, register line 2) is probably 3 people.
      Person 1, born about 1800:
        census line 2  1835  Hóll  Jón Einarsson  age 35
        census line 5  1850  Gil   Jón Einarsson  no age
        Census line 5 could also be person 2 or 3.
      Person 2, born about 1802:
        census line 3  1840  Nes  Jón Einarsson  age 38
      Person 3, born about 1804:
        census line 4  1845  Vík  Jón Einarsson  age 41
      Person 1 isn't person 2. Census lines 2 and 3 put the birth in 1800 and in 1802, 2 years apart.
      Person 1 isn't person 3. Census lines 2 and 4 put the birth in 1800 and in 1804, 4 years apart.
      Person 2 isn't person 3. Census lines 3 and 4 put the birth in 1802 and in 1804, 2 years apart.
    """)
}
