// Which first names are one name: variants, a name's several rows, and titles.
import server/scenarios
import ./runs { all_clear, check, reported }

test "spellings on two rows of one name don't conflict" with scenarios {
  outcome = check(names: ["Jón,Jóns,Jon", "Jón,,Joen"], register: ["A,Jón Jónsson,,"], census: [
    "1835,Hóll,Jon Jonsson,30,A",
    "1840,Hóll,Joen Joensen,35,A",
  ])

  expect outcome == all_clear("""
    Checked 1 entry against 2 census lines, with an age tolerance of 2 years.
    Found 0 likely fused entries, 0 entries with other conflicts and 0 doubtful parents.
    """)
}

test "a name's rows are one name, in any case and in any place" with scenarios {
  outcome = check(
    names: ["Björn,Bjarnar,", "Jón,Jóns,Jon", "BJÖRN,,Biørn", "jón,,Joen"],
    register: ["A,Jón Bjarnarson,,"],
    census: [
      "1835,Hóll,Jon Bjarnarson,45,A",
      "1840,Hóll,Joen Biørnsen,50,A",
      "1845,Bakki,Jón Bjarnarson,25,A",
    ],
  )

  expect outcome == reported("""
    Checked 1 entry against 3 census lines, with an age tolerance of 2 years.
    Found 1 likely fused entry, 0 entries with other conflicts and 0 doubtful parents.

    LIKELY FUSED ENTRIES

    Jón Bjarnarson (A, register line 2) is probably 2 people.
      Person 1, born about 1790:
        census line 2  1835  Hóll  Jon Bjarnarson  age 45
        census line 3  1840  Hóll  Joen Biørnsen   age 50
      Person 2, born about 1820:
        census line 4  1845  Bakki  Jón Bjarnarson  age 25
      Person 1 isn't person 2. Census lines 2 and 4 put the birth in 1790 and in 1820, 30 years apart.
    """)
}

test "names that share a variant stay different names" with scenarios {
  outcome = check(
    names: ["Guðrún,Guðrúnar,Gudrun", "Gunnhildur,,Gunna", "Guðrún,,Gunna"],
    register: ["A,Guðrún Jónsdóttir,,", "B,Guðrún Jónsdóttir,,"],
    census: [
      "1835,Hóll,Gudrun Jónsdóttir,30,A",
      "1840,Hóll,Gunna Jónsdóttir,35,A",
      "1840,Bakki,Gunnhildur Jónsdóttir,20,B",
    ],
  )

  expect outcome == reported("""
    Checked 2 entries against 3 census lines, with an age tolerance of 2 years.
    Found 0 likely fused entries, 1 entry with other conflicts and 0 doubtful parents.

    OTHER CONFLICTS

    Guðrún Jónsdóttir (B, register line 3) has sightings that don't fit.
      census line 4  1840  Bakki  Gunnhildur Jónsdóttir  age 20
      The name on census line 4 isn't listed as a variant of the register's.
    """)
}

test "a title isn't taken for the first name" with scenarios {
  outcome = check(
    names: ["Jón,Jóns,", "Einar,Einars,", "Sigurður,Sigurðar,"],
    register: [
      "F,séra Jón Einarsson,,",
      "A,Páll Jónsson,F,",
      "M,Guðrún María Sigurðardóttir,,",
      "B,Sr. Jón Briem,,",
    ],
    census: [
      "1850,Hóll,Jón Einarsson,40,F",
      "1855,Hóll,[Hr.] SÍRA Jón Einarsson,45,F",
      "1850,Hóll,Madama Guðrún M. Sigurðardóttir,35,M",
      "1850,Nes,Sr. Jón Briem,30,B",
      "1855,Nes,Sr. Páll Briem,35,B",
    ],
  )

  expect outcome == reported("""
    Checked 4 entries against 5 census lines, with an age tolerance of 2 years.
    Found 0 likely fused entries, 1 entry with other conflicts and 0 doubtful parents.

    OTHER CONFLICTS

    Sr. Jón Briem (B, register line 5) has sightings that don't fit.
      census line 5  1850  Nes  Sr. Jón Briem   age 30
      census line 6  1855  Nes  Sr. Páll Briem  age 35
      Census lines 5 and 6 have names that aren't listed as variants.
      The name on census line 6 isn't listed as a variant of the register's.
    """)
}

test "a listed spelling isn't a title" with scenarios {
  outcome = check(
    names: ["Jón,Jóns,", "Sigurður,Sigurðar,Sr."],
    register: ["F,Sr. Jónsson,,", "A,Páll Sigurðarson,F,"],
    census: ["1850,Hóll,Sigurður Jónsson,40,F", "1855,Hóll,séra Sigurður Jónsson,45,F"],
  )

  expect outcome == all_clear("""
    Checked 2 entries against 2 census lines, with an age tolerance of 2 years.
    Found 0 likely fused entries, 0 entries with other conflicts and 0 doubtful parents.
    """)
}
