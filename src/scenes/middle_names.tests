// Which word is a middle name, when two of them agree, and what follows if they don't.
import server/scenarios
import ./runs { all_clear, check, common_names, reported }

test "only a word before the patronymic is a middle name" with scenarios {
  outcome = check(
    names: common_names,
    register: [
      "A,Anna María Briem,,",
      "P,Páll Ari Sigurðsson,,",
      "J,Jón Jónsson eldri,,",
      "E,Einar Sigurðsson,,",
    ],
    census: [
      "1860,Hóll,Anna Sigríður Briem,20,A",
      "1860,Hóll,Páll Sigurðs son,30,P",
      "1860,Hóll,Jón Jónsson yngri,12,J",
      "1860,Nes,Einar Ari Sigurðs son,25,E",
      "1870,Nes,Einar Páll Sigurðsson,35,E",
    ],
  )

  expect outcome == reported("""
    Checked 4 entries against 5 census lines, with an age tolerance of 2 years.
    Found 0 likely fused entries, 1 entry with other conflicts and 0 doubtful parents.

    OTHER CONFLICTS

    Einar Sigurðsson (E, register line 5) has sightings that don't fit.
      census line 5  1860  Nes  Einar Ari Sigurðs son  age 25
      census line 6  1870  Nes  Einar Páll Sigurðsson  age 35
      Census lines 5 and 6 have names that aren't listed as variants.
    """)
}

// With these, or with Sivert, a middle name may seem to be a patronymic from a listed name.
const lookalike_names: List<Text> = common_names + [
  "Halldór,Halldórs,Halld.",
  "Jóhannes,Jóhannesar,Jóhs.",
  "Steinn,Steins,",
  "Samson,Samsonar,",
  "Stefán,Stefáns,Stephen",
]

test "a middle name that ends like a patronymic isn't taken for it" with scenarios {
  outcome = check(
    names: lookalike_names,
    register: [
      "F,Einar Pálsson,,",
      "A,Jón Halldór Einarsson,F,",
      "B,Jón Jóhannes Einarsson,F,",
      "C,Jón Steindór Einarsson,F,",
      "D,Páll Samson Einarsson,F,",
      "M,Guðrún Sivertsen Einarsdóttir,F,",
      "K,Páll Briem,,M",
      "G,Ólafur Einarss. Stephensen,F,",
      "H,Pétur Einarsson Samson,F,",
    ],
    census: [
      "1855,Hóll,Jón Halld. Einarsson,35,A",
      "1855,Nes,Jón Jóhs. Einarsson,33,B",
      "1855,Vík,Jón Steind. Einarss.,31,C",
      "1855,Bakki,Páll S. Einarsson,29,D",
      "1855,Gil,Ólafur Einarsson,27,G",
      "1855,Hlíð,Pétur Einarsson,25,H",
    ],
  )

  expect outcome == all_clear("""
    Checked 9 entries against 6 census lines, with an age tolerance of 2 years.
    Found 0 likely fused entries, 0 entries with other conflicts and 0 doubtful parents.
    """)
}

test "a middle name that ends like a patronymic hides no conflict between the real ones"
    with scenarios {
  outcome = check(
    names: lookalike_names,
    register: ["F,Einar Pálsson,,", "D,Páll Samson Einarsson,F,"],
    census: ["1850,Hóll,Páll Samson Einarsson,30,D", "1855,Hóll,Páll Samson Jónsson,35,D"],
  )

  expect outcome == reported("""
    Checked 2 entries against 2 census lines, with an age tolerance of 2 years.
    Found 0 likely fused entries, 1 entry with other conflicts and 1 doubtful parent.

    OTHER CONFLICTS

    Páll Samson Einarsson (D, register line 3) has sightings that don't fit.
      census line 2  1850  Hóll  Páll Samson Einarsson  age 30
      census line 3  1855  Hóll  Páll Samson Jónsson    age 35
      Census lines 2 and 3 have names that aren't listed as variants.
      The name on census line 3 isn't listed as a variant of the register's.

    DOUBTFUL PARENTS

    Páll Samson Einarsson (D, register line 3) has a doubtful father, Einar Pálsson (F, register line 2).
      In the census, the last name isn't from a recorded parent's first name:
        census line 3  1855  Hóll  Páll Samson Jónsson  age 35
    """)
}

test "middle names tell namesakes apart" with scenarios {
  outcome = check(
    names: common_names,
    register: ["A,Anna Jónsdóttir,,", "J,Jón Einarsson,,"],
    census: [
      "1860,Hóll,Anna María Jónsdóttir,20,A",
      "1870,Nes,Anna Sigríður Jónsdóttir,31,A",
      "1860,Bakki,Jón eldri Einarsson,12,J",
      "1870,Bakki,Jón yngri Einarsson,20,J",
    ],
  )

  expect outcome == reported("""
    Checked 2 entries against 4 census lines, with an age tolerance of 2 years.
    Found 0 likely fused entries, 2 entries with other conflicts and 0 doubtful parents.

    OTHER CONFLICTS

    Anna Jónsdóttir (A, register line 2) has sightings that don't fit.
      census line 2  1860  Hóll  Anna María Jónsdóttir     age 20
      census line 3  1870  Nes   Anna Sigríður Jónsdóttir  age 31
      Census lines 2 and 3 have names that aren't listed as variants.

    Jón Einarsson (J, register line 3) has sightings that don't fit.
      census line 4  1860  Bakki  Jón eldri Einarsson  age 12
      census line 5  1870  Bakki  Jón yngri Einarsson  age 20
      Census lines 4 and 5 have names that aren't listed as variants.
    """)
}

test "a middle name may be shortened or left out, and further ones aren't compared" with scenarios {
  outcome = check(names: common_names, register: ["J,Jón Sigurður Einarsson,,"], census: [
    "1835,Hóll,Jón S. Einarsson,5,J",
    "1840,Hóll,Jón Sig. Einarsson,10,J",
    "1845,Hóll,Jón [SIGURÐUR?] Einarsson,15,J",
    "1850,Hóll,Jón Einarsson,20,J",
    "1855,Hóll,Jón Sigurður Páll Einarsson,25,J",
    "1860,Hóll,Jón Sigurður Ari Einarsson,30,J",
    "1870,Hóll,Jón ? Einarsson,40,J",
  ])

  expect outcome == all_clear("""
    Checked 1 entry against 7 census lines, with an age tolerance of 2 years.
    Found 0 likely fused entries, 0 entries with other conflicts and 0 doubtful parents.
    """)
}

test "middle names that are listed as variants don't conflict" with scenarios {
  outcome = check(
    names: ["Jón,Jóns,", "María,,Maria", "maría,,Marie"],
    register: ["A,Anna María Jónsdóttir,,"],
    census: ["1860,Hóll,Anna Maria Jónsdóttir,20,A", "1870,Hóll,Anna Marie Jónsdatter,30,A"],
  )

  expect outcome.exit_code == 0
}

test "a listed middle name doesn't conflict with the start of another spelling" with scenarios {
  outcome = check(
    names: ["Jón,Jóns,", "Þórður,Þórðar,Thordur", "Kristín,Kristínar,Christine"],
    register: [
      "A,Jón Þórður Jónsson,,",
      "B,Páll Þ. Jónsson,,",
      "C,Anna Kristín Jónsdóttir,,",
      "D,Einar Th. Jónsson,,",
    ],
    census: [
      "1850,Hóll,Jón Th. Jónsson,30,A",
      "1850,Nes,Páll Thordur Jónsson,28,B",
      "1850,Vík,Anna Chr. Jónsdóttir,26,C",
      "1850,Gil,Einar Þorkell Jónsson,24,D",
    ],
  )

  expect outcome == reported("""
    Checked 4 entries against 4 census lines, with an age tolerance of 2 years.
    Found 0 likely fused entries, 1 entry with other conflicts and 0 doubtful parents.

    OTHER CONFLICTS

    Einar Th. Jónsson (D, register line 5) has sightings that don't fit.
      census line 5  1850  Gil  Einar Þorkell Jónsson  age 24
      The name on census line 5 isn't listed as a variant of the register's.
    """)
}

test "a middle name is compared with the register's" with scenarios {
  outcome = check(
    names: common_names,
    register: ["J,Jón Pétur Einarsson,,", "E,Einar Ari Jónsson,,"],
    census: [
      "1860,Hóll,Jón Páll Einarsson,20,J",
      "1870,Hóll,Jón P. Einarsson,30,J",
      "1860,Nes,Einar Á. Jónsson,40,E",
    ],
  )

  expect outcome == reported("""
    Checked 2 entries against 3 census lines, with an age tolerance of 2 years.
    Found 0 likely fused entries, 2 entries with other conflicts and 0 doubtful parents.

    OTHER CONFLICTS

    Jón Pétur Einarsson (J, register line 2) has sightings that don't fit.
      census line 2  1860  Hóll  Jón Páll Einarsson  age 20
      census line 3  1870  Hóll  Jón P. Einarsson    age 30
      The name on census line 2 isn't listed as a variant of the register's.

    Einar Ari Jónsson (E, register line 3) has sightings that don't fit.
      census line 4  1860  Nes  Einar Á. Jónsson  age 40
      The name on census line 4 isn't listed as a variant of the register's.
    """)
}

test "middle names keep two people of a split apart" with scenarios {
  outcome = check(names: common_names, register: ["A,Anna Jónsdóttir,,"], census: [
    "1850,Hóll,Anna María Jónsdóttir,40,A",
    "1860,Nes,Anna Sigríður Jónsdóttir,20,A",
    "1870,Bakki,Anna S. Jónsdóttir,,A",
  ])

  expect outcome == reported("""
    Checked 1 entry against 3 census lines, with an age tolerance of 2 years.
    Found 1 likely fused entry, 0 entries with other conflicts and 0 doubtful parents.

    LIKELY FUSED ENTRIES

    Anna Jónsdóttir (A, register line 2) is probably 2 people.
      Person 1, born about 1810:
        census line 2  1850  Hóll  Anna María Jónsdóttir  age 40
      Person 2, born about 1840:
        census line 3  1860  Nes    Anna Sigríður Jónsdóttir  age 20
        census line 4  1870  Bakki  Anna S. Jónsdóttir        no age
      Person 1 isn't person 2. Census lines 2 and 3 put the birth in 1810 and in 1840, 30 years apart.
    """)
}
