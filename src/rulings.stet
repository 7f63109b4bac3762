// Applies what the historian has settled to the farm, so that every check sees its lines as ruled.
import ./farm { Entry, Farm, Role }
import ./names { Name }
import ./sightings { Age, Sighting, Year }
import ./typed

// A household in one census. `household` is its key.
pub data Place { year: Year, household: Text }

// What a ruling is about, as the other files have it. A name is in `typed.bare_words`.
pub type Subject = age(Place, Age) | name(Place, List<Text>) | twice(Place) | parent(Role, Text)

pub data Ruling {
  line: Size,  // in the rulings file
  entry_id: Text,
  subject: Subject,
}

pub fn Ruling.word(self) -> Str {
  match @subject {
    :age(_, _) => "age"
    :name(_, _) => "name"
    :twice(_) => "twice"
    :parent(role, _) => role.name
  }
}

// How many rulings there were, and those that match nothing, in the order of their file.
pub data Tally { total: Size, unmatched: List<Ruling> }

// The farm has to be as it was read. Each line is matched against all the rulings before it's
// changed, so that no ruling can make or spoil another's match.
pub fn apply(rulings: [Ruling], edit farm: Farm) -> Tally {
  unmatched = rulings.filter(ruling => not ruling.matches(farm))
  by_entry = rulings.group_by(ruling => ruling.entry_id)

  // The households have their own copies of the lines.
  for _, edit residents in farm.households {
    for edit resident in residents {
      id = resident.entry_id else continue
      own = by_entry.get(id) else continue
      rule_line(edit resident.sighting, farm.entries[id].name, own)
    }
  }

  for id, edit entry in farm.entries {
    if by_entry.get(id) is some(own) { rule_entry(edit entry, own) }
  }

  Tally { total: rulings.size, unmatched }
}

fn Ruling.matches(self, farm: Farm) -> Bool {
  entry = farm.entries.get(@entry_id) else return false
  entry.sightings.any(seen => @subject.is_line(seen))
    or Role.all.any(role => @subject.is_parent(role, entry))
}

fn Subject.is_parent(self, role: Role, child: Entry) -> Bool {
  self is :parent(ruled, id) and ruled == role and child.parent_id(role) == id
}

fn Subject.is_line(self, seen: Sighting) -> Bool {
  match self {
    :age(place, age) => place.has(seen) and seen.age == age
    :name(place, words) => place.has(seen) and typed.bare_words(seen.name.written) == words
    :twice(place) => place.has(seen)
    :parent(_, _) => false
  }
}

fn Place.has(self, seen: Sighting) -> Bool {
  seen.year == @year and seen.household.key == @household
}

fn rule_entry(edit entry: Entry, own: [Ruling]) {
  for edit seen in entry.sightings { rule_line(edit seen, entry.name, own) }
  entry.confirmed =
    Role.all.filter(role => own.any(ruling => ruling.subject.is_parent(role, entry)))
}

// `registered` is the name of the line's entry, and `own` are the rulings on that entry.
fn rule_line(edit seen: Sighting, registered: Name, own: [Ruling]) {
  matching = own.filter(ruling => ruling.subject.is_line(seen))
  if matching.any(ruling => ruling.subject is :age(_, _)) { seen.slipped_age = seen.age.take() }
  if matching.any(ruling => ruling.subject is :name(_, _)) {
    seen.name = Name { ..registered, written: seen.name.written }
    seen.has_slipped_name = true
  }

  if matching.any(ruling => ruling.subject is :twice(_)) { seen.is_second_count = true }
}
