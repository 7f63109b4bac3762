// What the census households say about whose child someone is.
import ./farm { Farm, Resident }
import ./grounds
import ./parents { Link }
import ./sightings { Criteria, Sighting, Tolerance }

// From about this age, people left home to work on other farms.
const working_age = 15

// A child, and someone in the same household who fits as the parent.
pub data Candidate { child: Sighting, adult: Resident }

pub fn lived_together(ours: [Sighting], theirs: [Sighting]) -> Bool {
  ours.any(a => theirs.any(b => a.line != b.line and a.place == b.place))
}

// Looks for a likelier parent of a child who was never seen with the recorded one. Fostering was
// common, so living apart isn't doubtful by itself.
pub fn likelier_parent(link: Link, farm: Farm, criteria: Criteria) -> Candidate? {
  proved require grounds.has_recorded_parent(link, farm)
  claim (result is not none)
    == (grounds.never_met(link) and grounds.has_likelier_parent(link, farm, criteria))
  claim if result is some(found) {
    grounds.is_likelier(found.adult, found.child, link, farm, criteria)
  }

  if lived_together(link.child.sightings, link.parent.sightings) { return none }
  for done, child in link.child.sightings {
    // Without these two invariants, the proof takes a long search.
    invariant every earlier in link.child.sightings[..done] {
      every adult in grounds.residents_with(earlier, farm) {
        not grounds.is_likelier(adult, earlier, link, farm, criteria)
      }
    }

    ages = ages_as_child(child, link.child.sightings, criteria.tolerance)
    if ages.is_empty() { continue }
    residents = farm.household_of(child)
    for tried, adult in residents {
      // Nobody so far in this household is likelier.
      invariant every other in residents[..tried] {
        not grounds.is_likelier(other, child, link, farm, criteria)
      }

      if ages.any(dated => could_be_parent(adult, dated, link, farm, criteria))
          and has_fitting_name(adult, child, link, farm, criteria) {
        return Candidate { child, adult }
      }
    }
  }

  none
}

// Returns the sightings by whose ages someone is a child when `seen`. A blank age is taken from the
// rest of their `life`.
fn ages_as_child(seen: Sighting, life: [Sighting], tolerance: Tolerance) -> List<Sighting> {
  claim every dated: Sighting {
    if life.has(seen) {
      result.has(dated) == (life.has(dated) and grounds.shows_a_child(dated, seen, tolerance))
    }
  }

  ages: [Sighting] = if seen.age is none { life } else { [seen] }
  ages.filter(dated => {
    dated.birth_year() is some(born) and -tolerance <= seen.place.year - born < working_age
  })
}

fn could_be_parent(
  adult: Resident,
  child: Sighting,
  link: Link,
  farm: Farm,
  criteria: Criteria,
) -> Bool {
  adult.entry_id != link.child.id
    and link.role.suits(adult.sighting.name)
    and is_of_age(adult.sighting, farm.sightings_of(adult), child, link, criteria.tolerance)
}

// Whether the adult is the recorded parent's namesake, or explains a last name that no parent does.
fn has_fitting_name(
  adult: Resident,
  child: Sighting,
  link: Link,
  farm: Farm,
  criteria: Criteria,
) -> Bool {
  forms = criteria.forms
  if forms.share_first_name(adult.sighting.name, link.parent.name) { return true }
  last = child.name.patronymic else return false
  forms.derives(last, adult.sighting.name) and link.is_contradicted_by(child.name, farm, forms)
}

// Whether one of the people in a fused entry is likely to be the parent that the link means.
pub fn raised(life: [Sighting], link: Link, criteria: Criteria) -> Bool {
  claim result == grounds.raised(life, link, criteria.tolerance)

  link.child.sightings.any(child => life.any(adult => {
    lived_together([child], [adult]) and is_of_age(adult, life, child, link, criteria.tolerance)
  }))
}

// Whether the adult, whose sightings are `life`, is of an age to be the parent of the link's child.
// Someone with no age on record may be.
fn is_of_age(
  adult: Sighting,
  life: [Sighting],
  child: Sighting,
  link: Link,
  tolerance: Tolerance,
) -> Bool {
  claim result == grounds.is_of_age(adult, life, child, link, tolerance)

  // A blank age is taken from the same person's other sightings.
  adults: [Sighting] = if adult.age is none { life } else { [adult] }
  children: [Sighting] = if child.age is none { link.child.sightings } else { [child] }
  if children.any(seen => seen.age is not none) {
    return parents.unlikely_age(children, adults, link.role, tolerance) is none
  }

  // All that's known is that the child had been born by this census.
  latest = child.place.year - link.role.youngest + tolerance
  adults.all(seen => seen.age is none)
    or adults.any(seen => seen.birth_year() is some(born) and born <= latest)
}
