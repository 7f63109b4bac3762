// Applies what the historian has settled to the farm, so that every check sees its lines as ruled.
import ./farm { Entry, Farm, Resident, Role }
import ./names { Name }
import ./settled
import ./sightings { Age, Place, Sighting }
import ./typed

// What a ruling is about, as the other files have it. A name is in `typed.bare_words`.
pub type Subject = age(Place, Age) | name(Place, List<Text>) | twice(Place) | parent(Role, Text)

pub data Ruling {
  line: Size,  // in the rulings file
  entry_id: Text,
  subject: Subject,
}

pub fn Ruling.word(self) -> Str {
  match @subject {
    :age(_, _) => "age"
    :name(_, _) => "name"
    :twice(_) => "twice"
    :parent(role, _) => role.name
  }
}

// How many rulings there were, and those that match nothing, in the order of their file.
pub data Tally { total: Size, unmatched: List<Ruling> }

// The farm has to be as it was read. Each line is matched against all the rulings before it's
// changed, so that no ruling can make or spoil another's match.
pub fn apply(rulings: [Ruling], edit farm: Farm) -> Tally {
  // A ruling is listed just if it matches nothing.
  claim result.total == rulings.size
  claim every ruling: Ruling {
    result.unmatched.has(ruling)
      == (rulings.has(ruling) and not settled.matches_something(ruling, old farm))
  }

  // Every other ruling is applied wherever it matches, and nothing else changes.
  claim farm.entries.keys() == (old farm).entries.keys()
  claim every id, written in (old farm).entries {
    farm.entries.get(id) is some(ruled)
      and settled.is_entry_as_ruled(ruled, written, settled.on_entry(id, rulings))
  }

  claim farm.households.keys() == (old farm).households.keys()
  claim every place, written in (old farm).households {
    farm.households.get(place) is some(ruled)
      and settled.is_household_as_ruled(ruled, written, (old farm).entries, rulings)
  }

  unmatched = rulings.filter(ruling => not ruling.matches(farm))
  rule_households(edit farm.households, farm.entries, rulings)
  rule_entries(edit farm.entries, rulings)
  Tally { total: rulings.size, unmatched }
}

fn Ruling.matches(self, farm: Farm) -> Bool {
  claim result == settled.matches_something(self, farm)

  entry = farm.entries.get(@entry_id) else return false
  entry.sightings.any(seen => @subject.is_line(seen))
    or Role.all.any(role => @subject.is_parent(role, entry))
}

fn Subject.is_parent(self, role: Role, child: Entry) -> Bool {
  self is :parent(ruled, id) and ruled == role and child.parent_id(role) == id
}

fn Subject.is_line(self, seen: Sighting) -> Bool {
  match self {
    :age(place, age) => seen.place == place and seen.age == age
    :name(place, words) => seen.place == place and typed.bare_words(seen.name.written) == words
    :twice(place) => seen.place == place
    :parent(_, _) => false
  }
}

fn by_entry(rulings: [Ruling]) -> Map<Text, List<Ruling>> {
  claim every id: Text { (result.get(id) else []) == settled.on_entry(id, rulings) }

  rulings.group_by(ruling => ruling.entry_id)
}

// The households have their own copies of the lines.
fn rule_households(
  edit households: Map<Place, List<Resident>>,
  entries: Map<Text, Entry>,
  rulings: [Ruling],
) {
  claim households.keys() == (old households).keys()
  claim every place, written in old households {
    households.get(place) is some(ruled)
      and settled.is_household_as_ruled(ruled, written, entries, rulings)
  }

  grouped = by_entry(rulings)
  for _, edit residents in households {
    // The households so far are as ruled, and the rest as written.
    invariant every place, before in old households {
      households.get(place) is some(now)
        and if _rest.has(place) {
          identical(now, before)
        } else {
          settled.is_household_as_ruled(now, before, entries, rulings)
        }
    }

    spec written = residents
    for done, edit resident in residents {
      // So are the residents of this one.
      invariant residents.size == written.size
      invariant every at in done..written.size { identical(residents[at], written[at]) }
      invariant every at in 0..done {
        settled.is_resident_as_ruled(residents[at], written[at], entries, rulings)
      }

      if resident.entry_id is some(id) {
        rule_line(edit resident.sighting, entries[id].name, grouped.get(id) else [])
      }
    }
  }
}

fn rule_entries(edit entries: Map<Text, Entry>, rulings: [Ruling]) {
  claim entries.keys() == (old entries).keys()
  claim every id, written in old entries {
    entries.get(id) is some(ruled)
      and settled.is_entry_as_ruled(ruled, written, settled.on_entry(id, rulings))
  }

  grouped = by_entry(rulings)
  for id, edit entry in entries { rule_entry(edit entry, grouped.get(id) else []) }
}

fn rule_entry(edit entry: Entry, own: [Ruling]) {
  claim settled.is_entry_as_ruled(entry, old entry, own)

  for edit seen in entry.sightings { rule_line(edit seen, entry.name, own) }
  for role in Role.all {
    if own.any(ruling => ruling.subject.is_parent(role, entry)) { entry.confirmed.push(role) }
  }
}

// `registered` is the name of the line's entry, and `own` are the rulings on that entry.
fn rule_line(edit seen: Sighting, registered: Name, own: [Ruling]) {
  claim seen == settled.as_ruled(old seen, registered, own)

  matching = own.filter(ruling => ruling.subject.is_line(seen))
  if matching.any(ruling => ruling.subject is :age(_, _)) { seen.slipped_age = seen.age.take() }
  if matching.any(ruling => ruling.subject is :name(_, _)) {
    seen.name = Name { ..registered, written: seen.name.written }
    seen.has_slipped_name = true
  }

  if matching.any(ruling => ruling.subject is :twice(_)) { seen.is_second_count = true }
}
