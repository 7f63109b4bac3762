// Which last names are read as patronymics, and which parents they fit.
import server/scenarios
import ./runs { all_clear, check, common_names, reported }

test "a listed spelling in -nn may lose a letter in a patronymic" with scenarios {
  outcome = check(
    names: ["Þorsteinn,Þorsteins,Thorsteinn"],
    register: ["F,Þorsteinn Jónsson,,", "C,Jón Þorsteinsson,F,"],
    census: [
      "1845,Hóll,Thorsteinn Jónsson,40,F",
      "1845,Hóll,Jón Thorsteinsson,10,C",
      "1850,Hóll,Jón Þorsteinsson,15,C",
    ],
  )

  expect outcome == all_clear("""
    Checked 2 entries against 3 census lines, with an age tolerance of 2 years.
    Found 0 likely fused entries, 0 entries with other conflicts and 0 doubtful parents.
    """)
}

test "listed spellings in -ll and -e bring their patronymics" with scenarios {
  outcome = check(
    names: ["Bjarni,Bjarna,Biarne", "Páll,Páls,Pall"],
    register: ["F,Bjarni Pálsson,,", "C,Helga Bjarnadóttir,F,"],
    census: [
      "1835,Hóll,Biarne Palsson,40,F",
      "1835,Hóll,Helga Biarnadottir,5,C",
      "1840,Hóll,Helga Biarnesdatter,10,C",
    ],
  )

  expect outcome == all_clear("""
    Checked 2 entries against 3 census lines, with an age tolerance of 2 years.
    Found 0 likely fused entries, 0 entries with other conflicts and 0 doubtful parents.
    """)
}

test "a father who isn't listed has the regular genitives, and no others" with scenarios {
  outcome = check(
    names: [],
    register: [
      "E,Egill Jónsson,,",
      "J,Jóhann Egilsson,E,",
      "B,Björn Jóhannsson,J,",
      "C,Helga Bjarnardóttir,B,",
    ],
    census: [],
  )

  expect outcome == reported("""
    Checked 4 entries against 0 census lines, with an age tolerance of 2 years.
    Found 0 likely fused entries, 0 entries with other conflicts and 0 doubtful parents.

    PATRONYMICS THAT COULDN'T BE CHECKED

    Helga Bjarnardóttir (C, register line 5): list the genitive of the father's name, Björn Jóhannsson.
    """)
}

// The genitives that needn't be listed: how a spelling ends, and how its genitive may end instead.
table Declension | ending: Str | genitives: Str {
  consonant      | "n"         | "ns nar"
  double_n       | "nn"        | "ns nns nnar"
  double_l       | "ll"        | "ls lls llar"
  other_double   | "dd"        | "dds ddar"
  in_s           | "os"        | "os osar"
  in_ur          | "llur"      | "lls llar llurs"
  in_e           | "e"         | "a es ear"
  in_i           | "i"         | "a"
  in_a           | "a"         | "u"
}

// Where a spelling of the parent's name stands in the names file.
type Place = as_name | same_row | earlier_row | later_row | unlisted

// Returns the names file's rows, and the first name that the register gives the parent.
fn Place.list(self, spelling: Str) -> (List<Text>, Text) {
  match self {
    :as_name => (["{spelling},Arnar,Ørn"], "Ørn")
    :same_row => (["Örn,Arnar,{spelling}"], "Örn")
    :earlier_row => (["Örn,,{spelling}", "Örn,Arnar,Ørn"], "Ørn")
    :later_row => (["Örn,Arnar,Ørn", "Örn,,{spelling}"], spelling)
    :unlisted => ([], spelling)
  }
}

test "a parent has the regular genitives of each spelling, and no others" with scenarios {
  declension = each(Declension.all)
  place = each(Place.all)
  parent_ids = each("P,", "J,P")
  suffix = each("son", "datter")
  (listed, parent) = place.list("Tho{declension.ending}")

  // The parent has a child for each genitive in the whole table, which is also that child's id.
  // The census calls them all by the listed genitive, if there is one.
  ids = Set.of(Declension.all.flat_map(row => row.genitives.words().map(word => "{word}"))).keys()
  children = ids.map(id => "{id},Jón Tho{id}{suffix},{parent_ids}")
  census = if place is :unlisted {
    []
  } else {
    ids.map(id => "1850,Hóll,Jón Arnar{suffix},20,{id}")
  }

  printed = check(listed, children + ["P,{parent},,", "J,Jón,,"], census).stdout

  reported = ids.filter(id => printed.contains("({id}, register line"))
  expect reported == ids.filter(id => not declension.genitives.words().has(id))
}

test "a genitive that two names share hides no wrong father" with scenarios {
  outcome = check(
    names: [
      "Steinn,Steins,Stein", "Steinar,Steinars,", "Helga,Helgu,Helge", "Helgi,Helga,",
      "Björnsson,,Bjarnarson",
    ],
    register: [
      "F,Steinar Jónsson,,",
      "G,Helgi Jónsson,,",
      "H,Steinn Jónsson,,",
      "I,Björn Jónsson,,",
      "A,Páll Steinsson,F,",
      "B,Páll Helguson,G,",
      "C,Anna Steinarsdóttir,F,",
      "D,Páll Helgason,G,",
      "E,Páll Steinarson,H,",
      "J,Páll Bjarnarson,I,",
    ],
    census: [],
  )

  expect outcome == reported("""
    Checked 10 entries against 0 census lines, with an age tolerance of 2 years.
    Found 0 likely fused entries, 0 entries with other conflicts and 2 doubtful parents.

    DOUBTFUL PARENTS

    Páll Steinsson (A, register line 6) has a doubtful father, Steinar Jónsson (F, register line 2).
      In the register, the last name isn't from a recorded parent's first name.

    Páll Helguson (B, register line 7) has a doubtful father, Helgi Jónsson (G, register line 3).
      In the register, the last name isn't from a recorded parent's first name.
    """)
}

test "listing a short form hides no wrong father" with scenarios {
  outcome = check(
    names: ["Hallur,Halls,", "Halldór,Halldórs,Halld.", "Björn,Björns,Bjarnard."],
    register: [
      "F,Halldór Pálsson,,",
      "A,Jón Hallsson,F,",
      "B,Björn Briem,,",
      "C,Anna Bjarnardóttir,B,",
    ],
    census: [
      "1850,Hóll,Jón Hallsson,30,A",
      "1855,Hóll,Jón Halldórsson,35,A",
      "1850,Nes,Halld. Pálsson,60,F",
    ],
  )

  expect outcome == reported("""
    Checked 4 entries against 3 census lines, with an age tolerance of 2 years.
    Found 0 likely fused entries, 1 entry with other conflicts and 1 doubtful parent.

    OTHER CONFLICTS

    Jón Hallsson (A, register line 3) has sightings that don't fit.
      census line 2  1850  Hóll  Jón Hallsson     age 30
      census line 3  1855  Hóll  Jón Halldórsson  age 35
      Census lines 2 and 3 have names that aren't listed as variants.
      The name on census line 3 isn't listed as a variant of the register's.

    DOUBTFUL PARENTS

    Jón Hallsson (A, register line 3) has a doubtful father, Halldór Pálsson (F, register line 2).
      In the register, the last name isn't from a recorded parent's first name.
      In the census, the last name isn't from a recorded parent's first name:
        census line 2  1850  Hóll  Jón Hallsson  age 30
    """)
}

test "a mark beside a name hides no wrong father, and makes no conflict" with scenarios {
  outcome = check(
    names: ["Jón,Jóns,Joen", "Sigurður,Sigurðar,"],
    register: ["F,Jón,,", "C,\"Páll Sigurðsson, yngri\",F,", "D,Anna Jóns\u{ad}dóttir,F,"],
    census: ["1835,Hóll,Joen?,30,F"],
  )

  expect outcome == reported("""
    Checked 3 entries against 1 census line, with an age tolerance of 2 years.
    Found 0 likely fused entries, 0 entries with other conflicts and 1 doubtful parent.

    DOUBTFUL PARENTS

    Páll Sigurðsson, yngri (C, register line 3) has a doubtful father, Jón (F, register line 2).
      In the register, the last name isn't from a recorded parent's first name.
    """)
}

test "a last name in -d or -dóttur, or in two words, hides no wrong father" with scenarios {
  outcome = check(
    names: common_names,
    register: [
      "F,Jón Jónsson,,",
      "A,Anna Sigurðsd,F,",
      "B,Helga Sigurðsdóttur,F,",
      "C,Páll Sigurðs son,F,",
      "D,Guðrún Sigurðar d,F,",
    ],
    census: [],
  )

  expect outcome == reported("""
    Checked 5 entries against 0 census lines, with an age tolerance of 2 years.
    Found 0 likely fused entries, 0 entries with other conflicts and 4 doubtful parents.

    DOUBTFUL PARENTS

    Anna Sigurðsd (A, register line 3) has a doubtful father, Jón Jónsson (F, register line 2).
      In the register, the last name isn't from a recorded parent's first name.

    Helga Sigurðsdóttur (B, register line 4) has a doubtful father, Jón Jónsson (F, register line 2).
      In the register, the last name isn't from a recorded parent's first name.

    Páll Sigurðs son (C, register line 5) has a doubtful father, Jón Jónsson (F, register line 2).
      In the register, the last name isn't from a recorded parent's first name.

    Guðrún Sigurðar d (D, register line 6) has a doubtful father, Jón Jónsson (F, register line 2).
      In the register, the last name isn't from a recorded parent's first name.
    """)
}

test "a last name in -d or in two words is compared, but not an initial or a family name"
    with scenarios {
  outcome = check(
    names: common_names,
    register: [
      "F,Jón Jónsson,,",
      "A,Anna Jónsd,F,",
      "B,Páll Sigurður S. Jónsson,F,",
      "C,Helga Bernhard,F,",
      "D,Einar Jon s,F,",
    ],
    census: ["1835,Hóll,Anna Jon d,20,A", "1840,Hóll,Anna Sigurðs Dóttir,25,A"],
  )

  expect outcome == reported("""
    Checked 5 entries against 2 census lines, with an age tolerance of 2 years.
    Found 0 likely fused entries, 1 entry with other conflicts and 1 doubtful parent.

    OTHER CONFLICTS

    Anna Jónsd (A, register line 3) has sightings that don't fit.
      census line 2  1835  Hóll  Anna Jon d           age 20
      census line 3  1840  Hóll  Anna Sigurðs Dóttir  age 25
      Census lines 2 and 3 have names that aren't listed as variants.
      The name on census line 3 isn't listed as a variant of the register's.

    DOUBTFUL PARENTS

    Anna Jónsd (A, register line 3) has a doubtful father, Jón Jónsson (F, register line 2).
      In the census, the last name isn't from a recorded parent's first name:
        census line 3  1840  Hóll  Anna Sigurðs Dóttir  age 25
    """)
}

test "the patronymic is found among other words that end like one" with scenarios {
  outcome = check(
    names: common_names + ["Hallur,Halls,", "Halldór,Halldórs,Halld."],
    register: [
      "F,Einar Briem,,",
      "A,Jón Halldór Einarsson,F,",
      "B,Anna Sivertsen Einarsdóttur,F,",
      "C,Helga Einarsdóttur d. 1850,F,",
      "D,Þóra Einar s dóttir,F,",
      "E,Páll Einarss. Sivertsen,F,",
      "G,Ari Halld. Jóns son,F,",
    ],
    census: ["1850,Hóll,Jón Halld. Einars son,30,A"],
  )

  expect outcome == reported("""
    Checked 7 entries against 1 census line, with an age tolerance of 2 years.
    Found 0 likely fused entries, 0 entries with other conflicts and 1 doubtful parent.

    DOUBTFUL PARENTS

    Ari Halld. Jóns son (G, register line 8) has a doubtful father, Einar Briem (F, register line 2).
      In the register, the last name isn't from a recorded parent's first name.
    """)
}
