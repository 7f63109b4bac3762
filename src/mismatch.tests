import ./samples { criteria, farm_of }

fn mismatch_of_jon(census: [Str], is_split: Bool = false) -> Text {
  jon = farm_of(["J,Jón Jónsson,,"], census).entries["J"]
  found = find(jon, is_split, criteria()) else return "none"
  clashes = found.clashes.map(clash => (clash.first.line, clash.second.line))
  "clashes {clashes}, misnamed {found.misnamed.map(sighting => sighting.line)}"
}

test "variants of the register's name are no mismatch" {
  expect mismatch_of_jon(["1830,Hóll,Joen Jonsen,30,J", "1840,Bakki,Jon,41,J"]) == "none"
}

test "every line that repeats a census is cited" {
  census = ["1830,Hóll,Jón,30,J", "1840,Hóll,Jón,40,J", "1830,Bakki,Jón,30,J", "1830,Á,Jón,30,J"]
  expect mismatch_of_jon(census) == "clashes [(2, 4), (5, 2)], misnamed []"
}

test "sightings that agree with each other may still not be the register's person" {
  census = ["1830,Hóll,Magnús,30,J", "1840,Hóll,Magnús,40,J"]
  expect mismatch_of_jon(census) == "clashes [], misnamed [2, 3]"
}

test "a split entry is still checked against the register's name" {
  census = ["1830,Hóll,Jón,30,J", "1840,Hóll,Magnús,4,J"]
  expect mismatch_of_jon(census, is_split: true) == "clashes [], misnamed [3]"
}
