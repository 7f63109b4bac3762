// Finds the ages that may be a clerk's slip, since an entry would be one life without them.
import ./grouping
import ./sightings { Criteria, Sighting, ages_conflict }

// With only two ages, neither outvotes the other.
const fewest_ages = 3
const most_years_off = 10

// Returns the sightings whose age is a possible slip, in the order of `life`.
pub fn among(life: [Sighting], criteria: Criteria) -> List<Sighting> {
  claim are_all_among(result, life, criteria)

  if life.count(seen => seen.age is not none) < fewest_ages { return [] }

  // A slip has to be in every conflict, so any one conflict leaves only two ages to try.
  (one, other) = first_age_conflict(life, criteria) else return []
  life.filter(seen => {
    (seen == one or seen == other)
      and is_near_another_birth(seen, life)
      and life.any(each => each.line != seen.line and each.place.household == seen.place.household)
      and agree_without_age(seen, life, criteria)
  })
}

// Whether these are the possible slips, with none made up and none left out.
pub spec fn are_all_among(found: [Sighting], life: [Sighting], criteria: Criteria) -> Bool {
  opaque
  every seen: Sighting { found.has(seen) == is_possible_slip(seen, life, criteria) }
}

// The limits are written out here, so that a mistake in the constants can't change them too.
pub spec fn is_possible_slip(seen: Sighting, life: [Sighting], criteria: Criteria) -> Bool {
  life.has(seen)
    and (any a in life {
      any b in life { ages_conflict(a, b, criteria.tolerance) }
    })
    and life.count(each => each.age is not none) >= 3
    and (every a in life {
      every b in life { criteria.allow(were_blank(seen, a), were_blank(seen, b)) }
    })
    and (any other in life {
      other.line != seen.line
        and (seen.age, other.age) is (some(ours), some(theirs))
        and -10 <= (seen.place.year - ours) - (other.place.year - theirs) <= 10
    })
    and any other in life {
      other.line != seen.line and other.place.household == seen.place.household
    }
}

// What a sighting would be if the suspect's age were blank.
pub spec fn were_blank(suspect: Sighting, seen: Sighting) -> Sighting {
  if seen == suspect { Sighting { ..seen, age: none } } else { seen }
}

// Another line with the same year and age would keep the conflict, so neither would be a slip.
pub proof fn has_no_twin(slip: Sighting, life: [Sighting], criteria: Criteria) {
  require is_possible_slip(slip, life, criteria)
  claim every seen in life {
    if seen.place.year == slip.place.year and seen.age == slip.age { seen == slip }
  }
}

fn first_age_conflict(life: [Sighting], criteria: Criteria) -> (Sighting, Sighting)? {
  claim match result {
    some((a, b)) => life.has(a) and life.has(b) and ages_conflict(a, b, criteria.tolerance)
    none => every a in life {
      every b in life { not ages_conflict(a, b, criteria.tolerance) }
    }
  }

  for one in life {
    if life.first_where(each => criteria.conflict(one, each) == :ages) is some(other) {
      return (one, other)
    }
  }

  none
}

fn is_near_another_birth(seen: Sighting, life: [Sighting]) -> Bool {
  born = seen.birth_year() else return false
  life.any(other => {
    other.line != seen.line
      and other.birth_year() is some(year)
      and (born - year).abs() <= most_years_off
  })
}

fn agree_without_age(suspect: Sighting, life: [Sighting], criteria: Criteria) -> Bool {
  claim result == every a in life {
    every b in life {
      criteria.allow(were_blank(suspect, a), were_blank(suspect, b))
    }
  }

  blanked = life.map(seen => if seen == suspect { Sighting { ..seen, age: none } } else { seen })
  grouping.can_merge(blanked, blanked, criteria)
}
