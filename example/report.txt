Checked 8 entries against 17 census lines, with an age tolerance of 2 years.
Found 1 likely fused entry, 1 entry with other conflicts and 2 doubtful parents.

LIKELY FUSED ENTRIES

Jón Jónsson (H1, register line 2) is probably 2 people.
  Person 1, born about 1789-1790:
    census line 2  1835  Hóll  Jón Jónsson   age 45  p. 12
    census line 5  1840  Hóll  Joen Joensen  age 51  p. 9
    Probably the parent of Sigurður Jónsson (H3, register line 4), who shared a household.
  Person 2, born about 1818-1819:
    census line 10  1845  Hólskot  Jón Jónsson  age 27  p. 15
    census line 16  1850  Hólskot  Jon Jonsson  age 31  p. 12
    Probably the parent of Helga Jónsdóttir (H4, register line 5), who shared a household.
  Person 1 isn't person 2. Census lines 5 and 10 put the birth in 1789 and in 1818, 29 years apart.

OTHER CONFLICTS

Sigríður Sigurðardóttir (H7, register line 8) has sightings that don't fit.
  census line 9   1845  Hóll     Sigríður Sigurðardóttir  age 22  p. 14
  census line 12  1845  Hólskot  Sigríður Sigurðsdóttir   age 23  p. 15
  Census lines 9 and 12 are both in the census of 1845.

DOUBTFUL PARENTS

Einar Magnússon (H6, register line 7) has a doubtful father, Sigurður Jónsson (H3, register line 4).
  In the register, the last name isn't from a recorded parent's first name.
  In the census, the last name isn't from a recorded parent's first name:
    census line 14  1850  Hóll  Einar Magnússon  age 3  p. 11
  The child is never seen with this father, but lives with a likelier one, who has no entry:
    census line 14  1850  Hóll  Einar Magnússon   age 3   p. 11
    census line 13  1850  Hóll  Magnús Bjarnason  age 33  p. 11

Bjarni Guðrúnarson (H8, register line 9) has a doubtful mother, Guðrún Einarsdóttir (H2, register line 3).
  The mother would have been 55 at the birth:
    census line 15  1850  Hóll  Bjarni Guðrúnarson   age 1   p. 11
    census line 3   1835  Hóll  Guðrún Einarsdóttir  age 41  p. 12
