// Splits the sightings of one entry into groups, each of which can be one life.
import ./sightings { Criteria, Sighting, ages_conflict }

pub type Group = List<Sighting>

// Returns the groups, or none if the entry shouldn't be split.
pub fn split(seen: [Sighting], criteria: Criteria) -> List<Group>? {
  // A split is proposed when two sightings conflict beyond the age tolerance, and only then.
  claim (result is not none) == any a in seen {
    any b in seen { ages_conflict(a, b, criteria.tolerance) }
  }

  // Every sighting lands in exactly one group, and nothing else does.
  claim if result is some(groups) {
    every sighting: Sighting {
      times_in(groups, sighting) == seen.count(each => each == sighting)
    }
  }

  claim if result is some(groups) {
    every group in groups { is_one_life(group, criteria) }
  }

  claim if result is some(groups) { none_can_merge(groups, criteria) }

  // No group, and no entry that's left whole, holds sightings that no one life could cover.
  claim if result is some(groups) {
    every group in groups { fit_a_lifetime(group, criteria.tolerance) }
  } by {
    agreeing_ages_fit_a_lifetime(group, criteria.tolerance)
  }

  claim if result is none { fit_a_lifetime(seen, criteria.tolerance) }

  if not seen.any(a => seen.any(b => criteria.conflict(a, b) == :ages)) { return none }

  // Going by birth gives the fewest groups that the ages allow, but may part two sightings from one
  // household for no reason. So keep those together, unless that takes an extra person.
  singles = one_each(seen.sorted_by(each => (each.born_by(), each.place.year)))
  by_birth = merge(singles, criteria, :anywhere)
  by_household = merge(merge(singles, criteria, :within_household), criteria, :anywhere)
  if by_household.size <= by_birth.size { return by_household }
  merge(affordable_stays(singles, by_birth.size, criteria), criteria, :anywhere)
}

// Joins each part to an earlier one from its household, if `people` are still enough after that.
// This tries a whole grouping for each part, so it's for when the households can't all be kept.
fn affordable_stays(parts: [Group], people: Size, criteria: Criteria) -> List<Group> {
  proved require every part in parts { is_one_life(part, criteria) }
  claim every sighting: Sighting { times_in(result, sighting) == times_in(parts, sighting) }
  claim every stay in result { is_one_life(stay, criteria) }

  var stays = List<Group>()
  for done, part in parts {
    match stay_to_join(stays, part, parts[done + 1..], people, criteria) {
      some(at) => stays[at].extend(part)
      none => stays.push(part)
    }
  }

  stays
}

fn stay_to_join(
  stays: [Group],
  part: Group,
  rest: [Group],
  people: Size,
  criteria: Criteria,
) -> Size? {
  proved require is_one_life(part, criteria)
  proved require every stay in stays { is_one_life(stay, criteria) }
  proved require every later in rest { is_one_life(later, criteria) }
  claim if result is some(at) { at < stays.size and all_allowed(stays[at], part, criteria) }

  for at, stay in stays {
    if not (Reach.within_household.covers(stay, part) and can_merge(stay, part, criteria)) {
      continue
    }

    var tried = stays + rest
    tried[at].extend(part)
    if merge(tried, criteria, :anywhere).size <= people { return at }
  }

  none
}

// All that `split` promises of its groups, for the claims of those who pass them on.
pub spec fn is_split_of(groups: [Group], seen: [Sighting], criteria: Criteria) -> Bool {
  opaque
  (every sighting: Sighting {
    times_in(groups, sighting) == seen.count(each => each == sighting)
  })
    and (every group in groups { is_one_life(group, criteria) })
    and none_can_merge(groups, criteria)
}

// Whether there's a year of birth that gives each sighting its age, or 0 to 110 if that's blank.
// The census may make the person younger by the tolerance.
spec fn fit_a_lifetime(life: [Sighting], tolerance: Int) -> Bool {
  opaque
  life.is_empty() or any born: Int { could_be_born_in(born, life, tolerance) }
}

spec fn could_be_born_in(born: Int, life: [Sighting], tolerance: Int) -> Bool {
  every seen in life {
    (seen.age else 0) <= seen.place.year - born <= (seen.age else 110) + tolerance
  }
}

proof fn agreeing_ages_fit_a_lifetime(life: [Sighting], tolerance: Int) {
  require every a in life {
    every b in life { not ages_conflict(a, b, tolerance) }
  }

  require tolerance >= 0
  claim fit_a_lifetime(life, tolerance)

  if life.min_by(seen => seen.born_by()) is some(eldest) {
    prove could_be_born_in(eldest.born_by(), life, tolerance)
  }
}

spec fn times_in(groups: [Group], sighting: Sighting) -> Int {
  groups.sum(group => group.count(each => each == sighting))
}

spec fn is_one_life(group: [Sighting], criteria: Criteria) -> Bool {
  group.size > 0 and all_allowed(group, group, criteria)
}

pub spec fn all_allowed(ours: [Sighting], theirs: [Sighting], criteria: Criteria) -> Bool {
  every a in ours {
    every b in theirs { criteria.allow(a, b) }
  }
}

spec fn none_can_merge(groups: [Group], criteria: Criteria) -> Bool {
  every later in 0..groups.size {
    every earlier in 0..later { not all_allowed(groups[earlier], groups[later], criteria) }
  }
}

pub fn can_merge(ours: [Sighting], theirs: [Sighting], criteria: Criteria) -> Bool {
  claim result == all_allowed(ours, theirs, criteria)

  ours.all(a => theirs.all(b => criteria.conflict(a, b) is none))
}

fn one_each(seen: [Sighting]) -> List<Group> {
  claim every sighting: Sighting {
    times_in(result, sighting) == seen.count(each => each == sighting)
  }

  claim every group in result { group.size == 1 }

  var singles = List<Group>()
  for sighting in seen { singles.push([sighting]) }
  singles
}

type Reach = within_household | anywhere

fn Reach.covers(self, ours: [Sighting], theirs: [Sighting]) -> Bool {
  match self {
    :within_household => ours[0].place.household == theirs[0].place.household
    :anywhere => true
  }
}

// Adds each part to the first group that can take all of it, or else makes it a new group.
fn merge(parts: [Group], criteria: Criteria, reach: Reach) -> List<Group> {
  proved require every part in parts { is_one_life(part, criteria) }
  claim every sighting: Sighting { times_in(result, sighting) == times_in(parts, sighting) }
  claim every group in result { is_one_life(group, criteria) }
  claim if reach is :anywhere { none_can_merge(result, criteria) }

  var groups = List<Group>()
  for part in parts {
    match groups.find_where(
      group => reach.covers(group, part) and can_merge(group, part, criteria)
    ) {
      some(at) => groups[at].extend(part)
      none => groups.push(part)
    }
  }

  groups
}
