// What the census households say about whose child someone is.
import ./farm { Farm, Resident }
import ./parents { Link }
import ./sightings { Criteria, Sighting }

// From about this age, people left home to work on other farms.
const working_age = 15

// A child, and someone in the same household who fits as the parent.
pub data Candidate { child: Sighting, adult: Resident }

pub fn lived_together(ours: [Sighting], theirs: [Sighting]) -> Bool {
  ours.any(a => theirs.any(b => a.year == b.year and a.household.key == b.household.key))
}

// Looks for a likelier parent of a child who was never seen with the recorded one. Fostering was
// common, so living apart isn't doubtful by itself.
pub fn likelier_parent(link: Link, farm: Farm, criteria: Criteria) -> Candidate? {
  if lived_together(link.child.sightings, link.parent.sightings) { return none }
  for child in link.child.sightings {
    if not (child.age is some(age) and age < working_age) { continue }
    for adult in farm.household_of(child) {
      if could_be_parent(adult, child, link, criteria)
          and has_fitting_name(adult, child, link, farm, criteria) {
        return Candidate { child, adult }
      }
    }
  }

  none
}

fn could_be_parent(adult: Resident, child: Sighting, link: Link, criteria: Criteria) -> Bool {
  adult.entry_id != link.child.id
    and link.role.suits(adult.sighting.name)
    and parents.unlikely_age([child], [adult.sighting], link.role, criteria.tolerance) is none
}

// Whether the adult is the recorded parent's namesake, or explains a last name that no parent does.
fn has_fitting_name(
  adult: Resident,
  child: Sighting,
  link: Link,
  farm: Farm,
  criteria: Criteria,
) -> Bool {
  forms = criteria.forms
  if forms.share_first_name(adult.sighting.name, link.parent.name) { return true }
  last = child.name.patronymic else return false
  forms.derives(last, adult.sighting.name) and link.is_contradicted_by(child.name, farm, forms)
}

// Whether one of the people in a fused entry is likely to be the parent that the link means.
pub fn raised(life: [Sighting], link: Link, criteria: Criteria) -> Bool {
  link.child.sightings.any(child => life.any(adult => {
    lived_together([child], [adult])
      and parents.unlikely_age([child], [adult], link.role, criteria.tolerance) is none
  }))
}
