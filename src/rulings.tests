import ./samples { farm_of, rulings_of }

const register: List<Str> = ["J,Jón Jónsson,,", "K,Jón Jónsson,J,"]

// Returns the lines of the rulings that match nothing, and checks that they change nothing.
fn unmatched(census: [Str], rows: [Str]) -> List<Int> {
  written = farm_of(register, census)
  var farm = copy written
  tally = apply(rulings_of(rows), edit farm)
  expect tally.total == rows.size
  if tally.unmatched.size == rows.size { expect farm == written }
  tally.unmatched.map(ruling => Int(ruling.line))
}

// Returns J's lines as ruled, and checks that the households have the same ones.
fn ruled(census: [Str], rows: [Str]) -> List<Sighting> {
  var farm = farm_of(register, census)
  _ = apply(rulings_of(rows), edit farm)
  life = farm.entries["J"].sightings
  expect life.all(seen => farm.household_of(seen).any(resident => resident.sighting == seen))
  life
}

test "an age ruling has to have the line's entry, year, household and age" {
  census = ["1835,Hóll á Nesi,Jón,30,J"]
  expect unmatched(census, [each("age,J,1835,Hóll á Nesi,30", "AGE,J,1835,HÓLL  Á NESI,030")]) == []

  wrong = each(
    "age,K,1835,Hóll á Nesi,30",
    "age,j,1835,Hóll á Nesi,30",
    "age,J,1836,Hóll á Nesi,30",
    "age,J,1835,Holl á Nesi,30",
    "age,J,1835,Hóll á Nesi,31",
  )
  expect unmatched(census, [wrong]) == [2]
}

test "an age ruling takes the age from each line that it matches, and from no other" {
  census = ["1835,Hóll,Jón,30,J", "1835,Hóll,Jón,5,J", "1835,Hóll,Jón,30,J", "1835,Nes,Jón,30,J"]
  life = ruled(census, ["age,J,1835,Hóll,30"])
  expect life.map(seen => seen.age) == [none, 5, none, 30]
  expect life.map(seen => seen.slipped_age) == [30, none, 30, none]
}

test "a housemate of the same age isn't ruled on" {
  var farm = farm_of(register, ["1835,Hóll,Jón,30,J", "1835,Hóll,Jón,30,K", "1835,Hóll,Jón,30,"])
  _ = apply(rulings_of(["age,J,1835,Hóll,30"]), edit farm)
  expect farm.households[Place(1835, "hóll")].map(each => each.sighting.age) == [none, 30, 30]
  expect farm.entries["K"].sightings[0].age == 30
}

test "a ruling that's repeated matches again, and changes no more" {
  (census, row) = (["1835,Hóll,Jón,30,J"], "age,J,1835,Hóll,30")
  expect unmatched(census, [row, "age,J,1835,Hóll,3", row]) == [3]
  expect ruled(census, [row, row]) == ruled(census, [row])
}

test "a name ruling ignores case and punctuation, but has to have the same words" {
  census = ["1835,Hóll,[Jon?] Páll Magnúss. (yngri),30,J"]
  same = each("JON PÁLL MAGNÚSS YNGRI", `"Jon Páll Magnúss., yngri"`, "Jon ? Páll Magnúss. yngri")
  expect unmatched(census, ["name,J,1835,Hóll,{same}"]) == []

  other =
    each("Jón Páll Magnúss. yngri", "Jon Magnúss. yngri", "Jon Páll Magnússon yngri", "Jon", "?")
  expect unmatched(census, ["name,J,1835,Hóll,{other}"]) == [2]
}

test "a name ruling gives the register's name to just the lines that it matches" {
  life = ruled(
    ["1835,Hóll,Páll Magnússon,30,J", "1835,Hóll,Magnús,30,J"],
    ["name,J,1835,Hóll,páll magnússon"],
  )
  expect life[0].name == Name { ..samples.name("Jón Jónsson"), written: "Páll Magnússon" }
  expect life[1].name == samples.name("Magnús")
  expect life.map(seen => (seen.has_slipped_name, seen.age == 30)) == [(true, true), (false, true)]
}

test "rulings match a line as it's written, in any order" {
  census = ["1835,Hóll,Páll,30,J"]
  rows = ["name,J,1835,Hóll,Páll", "age,J,1835,Hóll,30", "name,J,1835,Hóll,Jón Jónsson"]
  expect unmatched(census, rows) == [4]
  expect ruled(census, rows) == ruled(census, rows.reversed())
}

test "a twice ruling marks each of the entry's lines in that year and household" {
  census = ["1835,Hóll,Jón,30,J", "1835,Nes,Jón,30,J", "1840,Hóll,Jón,35,J", "1835,Hóll,Páll,,J"]
  expect ruled(census, ["twice,J,1835,Hóll,"]).map(seen => seen.is_second_count)
    == [true, false, false, true]
  expect unmatched(census, ["twice,J,1840,Hóll,", "twice,J,1840,Nes,", "twice,K,1835,Nes,"])
    == [3, 4]
}

test "a parent's ruling has to have the recorded id, in that role" {
  expect unmatched([], [each("father,K,,,J", " Father , K ,,, J ")]) == []
  wrong = each("mother,K,,,J", "father,K,,,j", "father,K,,,K", "father,J,,,K", "father,X,,,J")
  expect unmatched([], [wrong]) == [2]
}
