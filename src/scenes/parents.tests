// When a parent is doubted for their age or sex, or for a likelier one in the child's household.
import server/scenarios
import ./runs { check, common_names, reported }

test "a parent's age is checked when only one of the two has an age on record" with scenarios {
  outcome = check(
    names: common_names,
    register: [
      "F,Jón Jónsson,,",
      "M,Guðrún Jónsdóttir,,",
      "A,Páll Jónsson,F,",
      "B,Einar Jónsson,F,M",
      "C,Anna Pálsdóttir,,M",
      "D,Helga Pálsdóttir,,M",
    ],
    census: [
      "1870,Hóll,Jón Jónsson,24,F",
      "1880,Hóll,Jón Jónsson,35,F",
      "1801,Nes,Guðrún Jónsdóttir,,M",
      "1860,Bakki,Páll Jónsson,,A",
      "1857,Bakki,Páll Jónsson,,A",
      "1858,Vík,Einar Jónsson,,B",
      "1860,Foss,Anna Pálsdóttir,6,C",
      "1860,Foss,Helga Pálsdóttir,7,D",
    ],
  )

  expect outcome == reported("""
    Checked 6 entries against 8 census lines, with an age tolerance of 2 years.
    Found 0 likely fused entries, 0 entries with other conflicts and 2 doubtful parents.

    DOUBTFUL PARENTS

    Páll Jónsson (A, register line 4) has a doubtful father, Jón Jónsson (F, register line 2).
      The father can't have been 15 to 80 at the birth:
        census line 6  1857  Bakki  Páll Jónsson  no age
        census line 3  1880  Hóll   Jón Jónsson   age 35

    Anna Pálsdóttir (C, register line 6) has a doubtful mother, Guðrún Jónsdóttir (M, register line 3).
      The mother can't have been 15 to 50 at the birth:
        census line 8  1860  Foss  Anna Pálsdóttir    age 6
        census line 4  1801  Nes   Guðrún Jónsdóttir  no age
    """)
}

test "a father born in 1845 is doubted over a child seen in 1835" with scenarios {
  census: List<Text> = ["1835,Hóll,Páll,,C", "1870,Hóll,Jón,25,F"]
  outcome = check(common_names, ["F,Jón,,", "C,Páll,F,"], census)
  expect outcome.stdout.contains("The father can't have been 15 to 80 at the birth:")
}

test "a listed spelling's patronymic points to a likelier father" with scenarios {
  outcome = check(
    names: ["Þorsteinn,Þorsteins,Thorsteinn", "Páll,Páls,"],
    register: ["F,Páll Jónsson,,", "C,Jón Þorsteinsson,F,"],
    census: ["1845,Hóll,Thorsteinn Jónsson,40,", "1845,Hóll,Jón Thorsteinsson,10,C"],
  )

  expect outcome == reported("""
    Checked 2 entries against 2 census lines, with an age tolerance of 2 years.
    Found 0 likely fused entries, 0 entries with other conflicts and 1 doubtful parent.

    DOUBTFUL PARENTS

    Jón Þorsteinsson (C, register line 3) has a doubtful father, Páll Jónsson (F, register line 2).
      In the register, the last name isn't from a recorded parent's first name.
      In the census, the last name isn't from a recorded parent's first name:
        census line 3  1845  Hóll  Jón Thorsteinsson  age 10
      The child is never seen with this father, but lives with a likelier one, who has no entry:
        census line 3  1845  Hóll  Jón Thorsteinsson   age 10
        census line 2  1845  Hóll  Thorsteinn Jónsson  age 40
    """)
}

test "a namesake with another middle name is still a likelier father" with scenarios {
  outcome = check(
    names: common_names,
    register: ["F,Jón Pétur Einarsson,,", "C,Anna Jónsdóttir,F,"],
    census: [
      "1860,Hóll,Jón Pétur Einarsson,40,F",
      "1860,Nes,Jón Páll Einarsson,35,",
      "1860,Nes,Anna Jónsdóttir,5,C",
    ],
  )

  expect outcome == reported("""
    Checked 2 entries against 3 census lines, with an age tolerance of 2 years.
    Found 0 likely fused entries, 0 entries with other conflicts and 1 doubtful parent.

    DOUBTFUL PARENTS

    Anna Jónsdóttir (C, register line 3) has a doubtful father, Jón Pétur Einarsson (F, register line 2).
      The child is never seen with this father, but lives with a likelier one, who has no entry:
        census line 4  1860  Nes  Anna Jónsdóttir     age 5
        census line 3  1860  Nes  Jón Páll Einarsson  age 35
    """)
}

test "a parent is doubted who is too old, of the other sex or younger than the child"
    with scenarios {
  outcome = check(
    names: common_names,
    register: [
      "F,Jón Einarsson,,",
      "M,Guðrún Einarsdóttir,,",
      "A,Einar Jónsson,F,M",
      "B,Anna Jónsdóttir,F,M",
      "C,Páll Jónsson,M,F",
      "D,Helga Jónsdóttir,F,",
    ],
    census: [
      "1850,Hóll,Jón Einarsson,45,F",
      "1850,Hóll,Guðrún Einarsdóttir,54,M",
      "1850,Hóll,Einar Jónsson,2,A",
      "1850,Hóll,Anna Jónsdóttir,1,B",
      "1850,Nes,Helga Jónsdóttir,50,D",
    ],
  )

  expect outcome == reported("""
    Checked 6 entries against 5 census lines, with an age tolerance of 2 years.
    Found 0 likely fused entries, 0 entries with other conflicts and 4 doubtful parents.

    DOUBTFUL PARENTS

    Anna Jónsdóttir (B, register line 5) has a doubtful mother, Guðrún Einarsdóttir (M, register line 3).
      The mother would have been 53 at the birth:
        census line 5  1850  Hóll  Anna Jónsdóttir      age 1
        census line 3  1850  Hóll  Guðrún Einarsdóttir  age 54

    Páll Jónsson (C, register line 6) has a doubtful father, Guðrún Einarsdóttir (M, register line 3).
      The father's own last name is one of the other sex.

    Páll Jónsson (C, register line 6) has a doubtful mother, Jón Einarsson (F, register line 2).
      The mother's own last name is one of the other sex.

    Helga Jónsdóttir (D, register line 7) has a doubtful father, Jón Einarsson (F, register line 2).
      The father would have been born 5 years after the child:
        census line 6  1850  Nes   Helga Jónsdóttir  age 50
        census line 2  1850  Hóll  Jón Einarsson     age 45
    """)
}

test "a likelier mother is offered only for a child under 15" with scenarios {
  outcome = check(
    names: common_names,
    register: [
      "M,Guðrún Einarsdóttir,,",
      "G,Guðrún Sigurðardóttir,,",
      "A,Anna Jónsdóttir,,M",
      "B,Páll Jónsson,,M",
    ],
    census: [
      "1850,Hóll,Guðrún Einarsdóttir,40,M",
      "1850,Nes,Gudrun Sivertsdatter,38,G",
      "1850,Nes,Anna Jónsdóttir,14,A",
      "1850,Nes,Páll Jónsson,15,B",
    ],
  )

  expect outcome == reported("""
    Checked 4 entries against 4 census lines, with an age tolerance of 2 years.
    Found 0 likely fused entries, 0 entries with other conflicts and 1 doubtful parent.

    DOUBTFUL PARENTS

    Anna Jónsdóttir (A, register line 4) has a doubtful mother, Guðrún Einarsdóttir (M, register line 2).
      The child is never seen with this mother, but lives with a likelier one, entry G:
        census line 4  1850  Nes  Anna Jónsdóttir       age 14
        census line 3  1850  Nes  Gudrun Sivertsdatter  age 38
    """)
}
