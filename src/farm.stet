// The family register, and the census households that its people were seen in.
import ./names { Name, Sex }
import ./sightings { Place, Sighting }

// The ages are those at which someone can have a child.
pub table Role | sex: Sex | youngest: Int | oldest: Int {
  father       | :male    | 15            | 80
  mother       | :female  | 15            | 50
}

// A father isn't a -dóttir, and a mother isn't a -son.
pub fn Role.suits(self, name: Name) -> Bool {
  last = name.patronymic else return true
  last.sex == @sex
}

pub data Entry {
  id: Text,
  line: Size,  // in the register file
  name: Name,
  father: Text?,
  mother: Text?,
  sightings: List<Sighting> = [],
  confirmed: List<Role> = [],  // the recorded parents that a ruling has confirmed
}

pub fn Entry.parent_id(self, role: Role) -> Text? {
  match role {
    :father => @father
    :mother => @mother
  }
}

// Someone in a household, who needn't be in the register.
pub data Resident { sighting: Sighting, entry_id: Text? }

pub data Farm { entries: Map<Text, Entry>, households: Map<Place, List<Resident>> = Map() }

pub fn Farm.parent(self, child: Entry, role: Role) -> read Entry? {
  @entries.get(try child.parent_id(role)) else panic("the register was checked for unknown parents")
}

pub fn Farm.household_of(self, sighting: Sighting) -> [Resident] { @households[sighting.place] }

// Returns the sightings of the resident's entry, if there is one.
pub fn Farm.sightings_of(self, resident: Resident) -> [Sighting] {
  id = resident.entry_id else return []
  @entries[id].sightings
}

pub fn Farm.census_line_count(self) -> Int {
  var count = 0
  for _, residents in @households { count += residents.size }
  count
}
