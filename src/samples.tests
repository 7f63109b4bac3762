// Values that the tests of several modules share.
import ./names { Name, NameForms }
import ./sightings { Age, Criteria, Household, Sighting, Tolerance, Year }

pub fn forms() -> NameForms {
  var listed = NameForms()
  listed.add(["Jón", "Jon", "Joen"], ["Jóns"])
  listed.add(["Sigurður", "Sivert"], ["Sigurðar", "Sigurðs"])
  listed.add(["Magnús"], ["Magnúsar"])
  listed.add(["Guðrún", "Gudrun"], ["Guðrúnar"])
  listed
}

pub fn name(written: Str) -> Name {
  forms().read_name(written) else panic("the name isn't blank")
}

pub fn criteria(tolerance: Tolerance = 2) -> Criteria { Criteria { forms: forms(), tolerance } }

pub fn seen(
  line: Size,
  year: Year,
  age: Age?,
  called: Str = "Jón Jónsson",
  at: Str = "hóll",
) -> Sighting {
  Sighting { line, year, household: Household { written: at, key: at }, name: name(called), age }
}
