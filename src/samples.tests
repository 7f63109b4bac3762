// Values that the tests of several modules share.
import ./farm { Farm }
import ./headers
import ./input
import ./listings { Listing }
import ./names { Name, NameForms }
import ./rulings { Ruling }
import ./sightings { Age, Criteria, Place, Sighting, Tolerance, Year }

pub fn forms() -> NameForms {
  NameForms([
    Listing("Jón", ["Jon", "Joen"], ["Jóns"]),
    Listing("Sigurður", ["Sivert"], ["Sigurðar", "Sigurðs"]),
    Listing("Magnús", [], ["Magnúsar"]),
    Listing("Guðrún", ["Gudrun"], ["Guðrúnar"]),
  ])
}

pub fn name(written: Str) -> Name {
  forms().read_name(written) else panic("the name isn't blank")
}

pub fn criteria(tolerance: Tolerance = 2) -> Criteria { Criteria { forms: forms(), tolerance } }

pub fn seen(
  line: Size,
  year: Year,
  age: Age?,
  called: Str = "Jón Jónsson",
  at: Str = "hóll",
) -> Sighting {
  Sighting { line, place: Place(year, at), written_household: at, name: name(called), age }
}

// Each file's rows are from line 2 on.
pub fn farm_of(register: [Str], census: [Str]) -> Farm {
  entries = input.read_register("{headers.register}\n{register.join("\n")}", forms())
  input.read_census("{headers.census}\n{census.join("\n")}", entries, forms())
}

// The rows are from line 2 on.
pub fn rulings_of(rows: [Str]) -> List<Ruling> {
  input.read_rulings("{headers.rulings}\n{rows.join("\n")}")
}
