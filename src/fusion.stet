// Finds the entries that have probably fused several people, with the evidence for each.
import ./farm { Entry }
import ./grounds
import ./grouping { Group }
import ./households
import ./parents { Link }
import ./sightings { Conflict, Criteria, Sighting, ages_conflict }
import ./slips

// Two sightings that can't belong to one life, and why.
pub data Clash { first: Sighting, second: Sighting, conflict: Conflict }

// Whether it cites a sighting from each list, and they do conflict for the reason that it gives.
pub spec fn Clash.is_between(
  self,
  ours: [Sighting],
  theirs: [Sighting],
  criteria: Criteria,
) -> Bool {
  ours.has(@first) and theirs.has(@second) and match @conflict {
    :ages => ages_conflict(@first, @second, criteria.tolerance)
    :same_census => @first.place.year == @second.place.year
      and @first.line != @second.line
      and not @first.is_second_count
      and not @second.is_second_count
    :names => not criteria.forms.differ_only_by_variants(@first.name, @second.name)
  }
}

pub data Fusion {
  entry: Entry,
  people: List<Group>,
  children: List<Link>,
  slips: List<Sighting>,  // those whose age may be a clerk's slip, and the only cause of the split
}

pub fn find(entry: Entry, children: [Link], criteria: Criteria) -> Fusion? {
  claim (result is not none) == has_age_conflict(entry, criteria.tolerance)
  claim if result is some(fused) {
    fused.entry == entry
      and fused.children == children
      and grouping.is_split_of(fused.people, entry.sightings, criteria)
      and slips.are_all_among(fused.slips, entry.sightings, criteria)
  }

  people = try grouping.split(entry.sightings, criteria)
  Fusion { entry, people, children, slips: slips.among(entry.sightings, criteria) }
}

pub fn Fusion.may_be_slip(self) -> Bool { not @slips.is_empty() }

pub spec fn has_age_conflict(entry: Entry, tolerance: Int) -> Bool {
  any a in entry.sightings {
    any b in entry.sightings { ages_conflict(a, b, tolerance) }
  }
}

// Returns a clash that keeps two of the people apart, and one of ages if there is one.
pub fn Fusion.clash_between(self, one: Size, other: Size, criteria: Criteria) -> Clash {
  require one < @people.size, other < @people.size
  claim result.is_between(@people[one], @people[other], criteria)

  var weaker: Clash? = none
  for first in @people[one] {
    for second in @people[other] {
      conflict = criteria.conflict(first, second) else continue
      if conflict is :ages { return Clash { first, second, conflict } }
      if weaker is none { weaker = Clash { first, second, conflict } }
    }
  }

  weaker else panic("any two groups of a split conflict")
}

// Returns the people that a sighting could be, apart from the one that it was given to.
pub fn Fusion.other_fits(
  self,
  sighting: Sighting,
  given_to: Size,
  criteria: Criteria,
) -> List<Size> {
  var fits = List<Size>()
  for person, group in @people {
    if person != given_to and grouping.can_merge([sighting], group, criteria) { fits.push(person) }
  }

  fits
}

// Returns those of the entry's children that are probably this person's.
pub fn Fusion.children_of(self, person: Size, criteria: Criteria) -> List<Entry> {
  require person < @people.size
  claim every child: Entry {
    result.has(child) == any link in @children {
      link.child == child and grounds.raised(@people[person], link, criteria.tolerance)
    }
  }

  @children
    .filter(link => households.raised(@people[person], link, criteria))
    .map(link => link.child)
}
