// Finds the entries that have probably fused several people, with the evidence for each.
import ./farm { Entry }
import ./grounds
import ./grouping { Group }
import ./households
import ./parents { Link }
import ./sightings { Conflict, Criteria, Sighting, ages_conflict }

// Two sightings that can't belong to one life, and why.
pub data Clash { first: Sighting, second: Sighting, conflict: Conflict }

pub data Fusion { entry: Entry, people: List<Group>, children: List<Link> }

pub fn find(entry: Entry, children: [Link], criteria: Criteria) -> Fusion? {
  claim (result is not none) == any a in entry.sightings {
    any b in entry.sightings { ages_conflict(a, b, criteria.tolerance) }
  }

  Fusion { entry, people: try grouping.split(entry.sightings, criteria), children }
}

// Returns a clash that keeps two of the people apart, and one of ages if there is one.
pub fn Fusion.clash_between(self, one: Size, other: Size, criteria: Criteria) -> Clash {
  var weaker: Clash? = none
  for first in @people[one] {
    for second in @people[other] {
      conflict = criteria.conflict(first, second) else continue
      if conflict is :ages { return Clash { first, second, conflict } }
      if weaker is none { weaker = Clash { first, second, conflict } }
    }
  }

  weaker else panic("any two groups of a split conflict")
}

// Returns the people that a sighting could be, apart from the one that it was given to.
pub fn Fusion.other_fits(
  self,
  sighting: Sighting,
  given_to: Size,
  criteria: Criteria,
) -> List<Size> {
  var fits = List<Size>()
  for person, group in @people {
    if person != given_to and grouping.can_merge([sighting], group, criteria) { fits.push(person) }
  }

  fits
}

// Returns those of the entry's children that are probably this person's.
pub fn Fusion.children_of(self, person: Size, criteria: Criteria) -> List<Entry> {
  require person < @people.size
  claim every child: Entry {
    result.has(child) == any link in @children {
      link.child == child and grounds.raised(@people[person], link, criteria.tolerance)
    }
  }

  @children
    .filter(link => households.raised(@people[person], link, criteria))
    .map(link => link.child)
}
