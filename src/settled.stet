// What rulings do to a farm, stated for claims. None of this is built, and it's kept apart from the
// code that it checks so that one mistake can't change both.
import ./farm { Entry, Farm, Resident, Role }
import ./names { Name }
import ./rulings { Ruling }
import ./sightings { Criteria, Sighting }
import ./slips
import ./typed

pub spec fn matches_something(ruling: Ruling, farm: Farm) -> Bool {
  farm.entries.get(ruling.entry_id) is some(entry)
    and ((any seen in entry.sightings { is_on_line(ruling, seen) })
      or confirms(ruling, :father, entry)
      or confirms(ruling, :mother, entry))
}

spec fn is_on_line(ruling: Ruling, seen: Sighting) -> Bool {
  is_on_age(ruling, seen) or is_on_name(ruling, seen) or is_on_count(ruling, seen)
}

spec fn is_on_age(ruling: Ruling, seen: Sighting) -> Bool {
  ruling.subject is :age(place, age) and seen.place == place and seen.age == age
}

spec fn is_on_name(ruling: Ruling, seen: Sighting) -> Bool {
  ruling.subject is :name(place, words)
    and seen.place == place
    and words == typed.bare_words(seen.name.written)
}

spec fn is_on_count(ruling: Ruling, seen: Sighting) -> Bool {
  ruling.subject is :twice(place) and seen.place == place
}

spec fn confirms(ruling: Ruling, role: Role, child: Entry) -> Bool {
  match (role, ruling.subject) {
    (:father, :parent(:father, id)) => child.father == id
    (:mother, :parent(:mother, id)) => child.mother == id
    else => false
  }
}

pub spec fn on_entry(id: Str, rulings: [Ruling]) -> [Ruling] {
  rulings.filter(ruling => ruling.entry_id == id)
}

// A line with just those parts changed that one of its entry's `own` rulings names.
pub spec fn as_ruled(seen: Sighting, registered: Name, own: [Ruling]) -> Sighting {
  by_age = any ruling in own { is_on_age(ruling, seen) }
  by_name = any ruling in own { is_on_name(ruling, seen) }
  by_count = any ruling in own { is_on_count(ruling, seen) }
  Sighting {
    ..seen,
    age: if by_age { none } else { seen.age },
    slipped_age: if by_age { seen.age } else { seen.slipped_age },
    name: if by_name { Name { ..registered, written: seen.name.written } } else { seen.name },
    has_slipped_name: by_name or seen.has_slipped_name,
    is_second_count: by_count or seen.is_second_count,
  }
}

pub spec fn is_entry_as_ruled(ruled: Entry, written: Entry, own: [Ruling]) -> Bool {
  opaque
  ruled == Entry { ..written, sightings: ruled.sightings, confirmed: ruled.confirmed }
    and ruled.sightings.size == written.sightings.size
    and (every at, seen in written.sightings {
      ruled.sightings[at] == as_ruled(seen, written.name, own)
    })
    and every role: Role {
      ruled.confirmed.has(role)
        == (written.confirmed.has(role) or any ruling in own { confirms(ruling, role, written) })
    }
}

pub spec fn is_household_as_ruled(
  ruled: [Resident],
  written: [Resident],
  entries: Map<Text, Entry>,
  rulings: [Ruling],
) -> Bool {
  opaque
  ruled.size == written.size and every at, resident in written {
    is_resident_as_ruled(ruled[at], resident, entries, rulings)
  }
}

pub spec fn is_resident_as_ruled(
  ruled: Resident,
  written: Resident,
  entries: Map<Text, Entry>,
  rulings: [Ruling],
) -> Bool {
  opaque
  if written.entry_id is some(id) and entries.get(id) is some(entry) {
    ruled.entry_id == id
      and ruled.sighting == as_ruled(written.sighting, entry.name, on_entry(id, rulings))
  } else {
    ruled == written
  }
}

// Ruling on a possible slip's age leaves its entry with no conflict, whatever was ruled before, and
// though the new ruling applies to every line that it matches.
pub proof fn ruling_on_a_slip_ends_the_split(
  written: Entry,
  own: [Ruling],
  before: Entry,
  at: Size,
  added: Ruling,
  more: [Ruling],
  after: Entry,
  criteria: Criteria,
) {
  require is_entry_as_ruled(before, written, own)
  require at < before.sightings.size and at < written.sightings.size
  require slips.is_possible_slip(before.sightings[at], before.sightings, criteria)
  require is_on_age(added, written.sightings[at])
  require every ruling: Ruling { more.has(ruling) == (own.has(ruling) or ruling == added) }
  require is_entry_as_ruled(after, written, more)
  claim every a in after.sightings {
    every b in after.sightings { criteria.allow(a, b) }
  }

  slip = before.sightings[at]
  slips.has_no_twin(slip, before.sightings, criteria)

  // So the new ruling matches no other line.
  prove every i, seen in before.sightings {
    is_on_age(added, written.sightings[i]) == (seen == slip)
  }

  prove every i, seen in before.sightings {
    after.sightings[i]
      == Sighting { ..slips.were_blank(slip, seen), slipped_age: after.sightings[i].slipped_age }
  } by {
    one_more_age_ruling(written.sightings[i], written.name, own, added, more)
  }
}

proof fn one_more_age_ruling(
  seen: Sighting,
  registered: Name,
  own: [Ruling],
  added: Ruling,
  more: [Ruling],
) {
  require added.subject is :age(_, _)
  require every ruling: Ruling { more.has(ruling) == (own.has(ruling) or ruling == added) }
  claim as_ruled(seen, registered, more)
    == if is_on_age(added, seen) {
      Sighting { ..as_ruled(seen, registered, own), age: none, slipped_age: seen.age }
    } else {
      as_ruled(seen, registered, own)
    }
}
