// The grounds on which a parent is doubted or proposed, stated for claims. None of this is built,
// and it's kept apart from the code that it checks so that one mistake can't change both.
import ./farm { Entry, Farm, Resident, Role }
import ./names { Name, NameForms }
import ./parents { AgeGap, Link, Reason }
import ./sightings { Criteria, Sighting }

// Whether the register says what the link says.
pub spec fn is_recorded(link: Link, farm: Farm) -> Bool {
  (any _, entry in farm.entries { entry == link.child }) and has_recorded_parent(link, farm)
}

pub spec fn has_recorded_parent(link: Link, farm: Farm) -> Bool {
  match link.role {
    :father =>
      link.child.father is some(id) and farm.entries.get(id) is some(him) and him == link.parent
    :mother =>
      link.child.mother is some(id) and farm.entries.get(id) is some(her) and her == link.parent
  }
}

// Whether these are the reasons to doubt the link, with none made up and none left out.
pub spec fn are_the_reasons(reasons: [Reason], link: Link, farm: Farm, criteria: Criteria) -> Bool {
  opaque
  if is_confirmed(link) {
    every reason in reasons { reason is :own_ancestor }
  } else {
    (every reason in reasons { holds(reason, link, farm, criteria) })
      and leave_out_nothing(reasons, link, farm, criteria)
  }
}

spec fn is_confirmed(link: Link) -> Bool { link.child.confirmed.has(link.role) }

pub spec fn holds(reason: Reason, link: Link, farm: Farm, criteria: Criteria) -> Bool {
  match reason {
    :patronymic_in_register => points_elsewhere(link.child.name, link, farm, criteria.forms)
    :patronymic_in_census(cited) => cited.size > 0 and every seen: Sighting {
      cited.has(seen)
        == (link.child.sightings.has(seen)
          and points_elsewhere(seen.name, link, farm, criteria.forms))
    }
    :wrong_sex => is_other_sex(link.parent.name, link.role)
    :age(gap) => is_nearest_miss(gap, link.child.sightings, link.parent.sightings, link.role)
      and ages_rule_out(link.child.sightings, link.parent.sightings, link.role, criteria.tolerance)
    :seen_too_early(cited) => gives_earliest_birth(cited.child, link.child.sightings)
      and gives_earliest_birth(cited.parent, link.parent.sightings)
      and census_rules_out(
        link.child.sightings, link.parent.sightings, link.role, criteria.tolerance,
      )
    :own_ancestor => true  // This one is only tested.
    :household(found) =>
      never_met(link) and is_likelier(found.adult, found.child, link, farm, criteria)
  }
}

spec fn leave_out_nothing(reasons: [Reason], link: Link, farm: Farm, criteria: Criteria) -> Bool {
  (if points_elsewhere(link.child.name, link, farm, criteria.forms) {
    any reason in reasons { reason is :patronymic_in_register }
  })
    and (if any seen in link.child.sightings {
      points_elsewhere(seen.name, link, farm, criteria.forms)
    } {
      any reason in reasons { reason is :patronymic_in_census(_) }
    })
    and (if is_other_sex(link.parent.name, link.role) {
      any reason in reasons { reason is :wrong_sex }
    })
    and (if ages_rule_out(
      link.child.sightings, link.parent.sightings, link.role, criteria.tolerance,
    ) {
      any reason in reasons { reason is :age(_) }
    })
    and (if census_rules_out(
      link.child.sightings, link.parent.sightings, link.role, criteria.tolerance,
    ) {
      any reason in reasons { reason is :seen_too_early(_) }
    })
    and (if never_met(link) and has_likelier_parent(link, farm, criteria) {
      any reason in reasons { reason is :household(_) }
    })
}

// Whether the last name comes from the first name of the child's recorded father or mother.
pub spec fn is_named_for_parent(name: Name, child: Entry, farm: Farm, forms: NameForms) -> Bool {
  is_named_for(name, child.father, farm, forms) or is_named_for(name, child.mother, farm, forms)
}

spec fn is_named_for(name: Name, parent_id: Text?, farm: Farm, forms: NameForms) -> Bool {
  name.patronymic is some(last)
    and parent_id is some(id)
    and farm.entries.get(id) is some(parent)
    and forms.derives(last, parent.name)
}

// A last name counts only against a father, and only if the names file has his genitive or the name
// that it comes from.
pub spec fn points_elsewhere(name: Name, link: Link, farm: Farm, forms: NameForms) -> Bool {
  link.role is :father
    and name.patronymic is some(last)
    and not is_named_for_parent(name, link.child, farm, forms)
    and (forms.knows_a_genitive_of(link.parent.name) or forms.stems.has(last.stem))
}

pub spec fn cannot_be_checked(name: Name, link: Link, farm: Farm, forms: NameForms) -> Bool {
  link.role is :father
    and name.patronymic is not none
    and not is_named_for_parent(name, link.child, farm, forms)
    and not points_elsewhere(name, link, farm, forms)
}

pub spec fn is_unchecked(link: Link, farm: Farm, forms: NameForms) -> Bool {
  not is_confirmed(link)
    and (cannot_be_checked(link.child.name, link, farm, forms)
      or any seen in link.child.sightings { cannot_be_checked(seen.name, link, farm, forms) })
}

// Whether the reason blames the parent for a last name that comes from one of the child's parents.
pub spec fn blames_own_name(reason: Reason, link: Link, farm: Farm, forms: NameForms) -> Bool {
  child = link.child
  match reason {
    :patronymic_in_register => is_named_for_parent(child.name, child, farm, forms)
    :patronymic_in_census(cited) => any seen in cited {
      is_named_for_parent(seen.name, child, farm, forms)
    }
    :household(found) => is_named_for_parent(found.child.name, child, farm, forms)
      and not are_namesakes(found.adult.sighting.name, link.parent.name, forms)
    :wrong_sex | :age(_) | :seen_too_early(_) | :own_ancestor => false
  }
}

pub spec fn is_other_sex(name: Name, role: Role) -> Bool {
  name.patronymic is some(last) and match role {
    :father => last.sex is :female
    :mother => last.sex is :male
  }
}

// The parent's age at the child's birth, going by these two sightings.
pub spec fn age_at_birth(child: Sighting, parent: Sighting) -> Int? {
  (some(childs_age), some(parents_age)) = (child.age, parent.age) else return none
  parents_age + (child.place.year - parent.place.year) - childs_age
}

// By how many years someone is too young or too old to have a child. The limits are written out
// here, so that a mistake in `Role` can't change them too.
pub spec fn years_off(age: Int, role: Role) -> Int {
  oldest = match role {
    :father => 80
    :mother => 50
  }

  max(0, max(15 - age, age - oldest))
}

// Whether both have an age on record, and no pair of their ages fits.
pub spec fn ages_rule_out(
  children: [Sighting],
  parents: [Sighting],
  role: Role,
  tolerance: Int,
) -> Bool {
  has_age(children) and has_age(parents) and all_miss_by(tolerance + 1, children, parents, role)
}

pub spec fn has_age(life: [Sighting]) -> Bool {
  any seen in life { seen.age is not none }
}

// Whether the gap cites a sighting of each, with the age that they give, and no pair comes nearer.
pub spec fn is_nearest_miss(
  gap: AgeGap,
  children: [Sighting],
  parents: [Sighting],
  role: Role,
) -> Bool {
  children.has(gap.child)
    and parents.has(gap.parent)
    and age_at_birth(gap.child, gap.parent) == gap.years
    and all_miss_by(years_off(gap.years, role), children, parents, role)
}

pub spec fn all_miss_by(years: Int, children: [Sighting], parents: [Sighting], role: Role) -> Bool {
  every child in children {
    every parent in parents {
      if age_at_birth(child, parent) is some(age) { years_off(age, role) >= years }
    }
  }
}

// Whether one of the two has no age on record, and is seen too early for every age of the other's.
pub spec fn census_rules_out(
  children: [Sighting],
  parents: [Sighting],
  role: Role,
  tolerance: Int,
) -> Bool {
  opaque
  (not has_age(children) and has_age(parents) and any child in children {
    every parent in parents {
      if parent.age is some(age) {
        is_too_young(age + (child.place.year - parent.place.year), tolerance)
      }
    }
  })
    or (not has_age(parents) and has_age(children) and any parent in parents {
      every child in children {
        if child.age is some(age) {
          is_too_old((child.place.year - parent.place.year) - age, role, tolerance)
        }
      }
    })
}

// That's the earliest sighting of someone with no age on record, and the other's nearest miss.
pub spec fn gives_earliest_birth(cited: Sighting, life: [Sighting]) -> Bool {
  life.has(cited) and every seen in life {
    match (cited.age, seen.age) {
      (some(ours), some(theirs)) => cited.place.year - ours <= seen.place.year - theirs
      (some(_), none) => true
      (none, some(_)) => false
      (none, none) => cited.place.year <= seen.place.year
    }
  }
}

spec fn is_too_young(age: Int, tolerance: Int) -> Bool { age + tolerance < 15 }

spec fn is_too_old(age: Int, role: Role, tolerance: Int) -> Bool {
  age > 15 and years_off(age, role) > tolerance
}

// It takes two lines of a census, which matters when an entry is its own parent.
spec fn are_housemates(a: Sighting, b: Sighting) -> Bool { a.line != b.line and a.place == b.place }

pub spec fn never_met(link: Link) -> Bool {
  every child in link.child.sightings {
    every parent in link.parent.sightings { not are_housemates(child, parent) }
  }
}

pub spec fn has_likelier_parent(link: Link, farm: Farm, criteria: Criteria) -> Bool {
  any child in link.child.sightings {
    any adult in residents_with(child, farm) { is_likelier(adult, child, link, farm, criteria) }
  }
}

pub spec fn residents_with(seen: Sighting, farm: Farm) -> [Resident] {
  farm.households.get(seen.place) else []
}

// Whether a child under 15 lives with this adult, who is of a fitting age and sex, and who has the
// parent's first name or explains a last name that neither parent does.
pub spec fn is_likelier(
  adult: Resident,
  child: Sighting,
  link: Link,
  farm: Farm,
  criteria: Criteria,
) -> Bool {
  link.child.sightings.has(child)
    and residents_with(child, farm).has(adult)
    and adult.entry_id != link.child.id
    and not is_other_sex(adult.sighting.name, link.role)
    and (any dated in link.child.sightings {
      shows_a_child(dated, child, criteria.tolerance)
        and is_of_age(adult.sighting, life_of(adult, farm), dated, link, criteria.tolerance)
    })
    and (are_namesakes(adult.sighting.name, link.parent.name, criteria.forms)
      or (child.name.patronymic is some(last)
        and criteria.forms.derives(last, adult.sighting.name)
        and points_elsewhere(child.name, link, farm, criteria.forms)))
}

// Whether `dated` gives the age for this sighting, by which the child was born and under 15.
pub spec fn shows_a_child(dated: Sighting, child: Sighting, tolerance: Int) -> Bool {
  (dated == child or child.age is none)
    and dated.age is some(age)
    and -tolerance <= age + (child.place.year - dated.place.year) < 15
}

spec fn are_namesakes(a: Name, b: Name, forms: NameForms) -> Bool {
  a.first == b.first or forms.spellings.are_listed_together(a.first, b.first)
}

spec fn life_of(resident: Resident, farm: Farm) -> [Sighting] {
  if resident.entry_id is some(id) and farm.entries.get(id) is some(entry) {
    entry.sightings
  } else {
    []
  }
}

// Whether some birth that's on record for the adult suits one that's on record for the child.
pub spec fn is_of_age(
  adult: Sighting,
  life: [Sighting],
  child: Sighting,
  link: Link,
  tolerance: Int,
) -> Bool {
  opaque
  adults = if adult.age is none { life } else { [adult] }
  children = if child.age is none { link.child.sightings } else { [child] }
  if has_age(children) {
    not ages_rule_out(children, adults, link.role, tolerance)
  } else {
    not has_age(adults) or any seen in adults {
      seen.age is some(age) and age + (child.place.year - seen.place.year) + tolerance >= 15
    }
  }
}

// Whether the person shared a household with the link's child, and is of an age to be the parent.
pub spec fn raised(life: [Sighting], link: Link, tolerance: Int) -> Bool {
  any child in link.child.sightings {
    any adult in life {
      are_housemates(child, adult) and is_of_age(adult, life, child, link, tolerance)
    }
  }
}
