// Checks each parent that the register gives an entry.
import ./ancestry { Loops }
import ./farm { Entry, Farm, Role }
import ./grounds
import ./households { Candidate }
import ./names { Name, NameForms }
import ./sightings { Criteria, Sighting, Tolerance }

// What the register says: that `parent` is the father or the mother of `child`.
pub data Link { child: Entry, role: Role, parent: Entry }

pub type Reason =
  | patronymic_in_register
  | patronymic_in_census(List<Sighting>)
  | wrong_sex
  | age(AgeGap)
  | seen_too_early(EarlyCensus)
  | own_ancestor
  | household(Candidate)

// A sighting of each, and the age that they give the parent at the child's birth.
pub data AgeGap { child: Sighting, parent: Sighting, years: Int }

// A sighting of each. One has no age, and is from too early a census for the other's.
pub data EarlyCensus { child: Sighting, parent: Sighting }

pub data Doubt { link: Link, reasons: List<Reason> }

pub fn links(farm: Farm) -> List<Link> {
  claim every link: Link { result.has(link) == grounds.is_recorded(link, farm) }

  var found = List<Link>()
  for _, child in farm.entries {
    invariant every link: Link {
      found.has(link)
        == (grounds.has_recorded_parent(link, farm)
          and any id, entry in farm.entries { not _rest.has(id) and entry == link.child })
    }

    found.append(links_from(child, farm))
  }

  found
}

fn links_from(child: Entry, farm: Farm) -> List<Link> {
  claim every link: Link {
    result.has(link) == (link.child == child and grounds.has_recorded_parent(link, farm))
  }

  Role.all.filter_map(role => Link { child, role, parent: try farm.parent(child, role) })
}

pub fn Link.doubt(self, farm: Farm, loops: Loops, criteria: Criteria) -> Doubt? {
  proved require grounds.has_recorded_parent(self, farm)
  claim match result {
    some(doubt) => doubt.link == self
      and doubt.reasons.size > 0
      and grounds.are_the_reasons(doubt.reasons, self, farm, criteria)
    none => grounds.are_the_reasons([], self, farm, criteria)
  }

  // Comparing middle names never changes which parents are doubted.
  claim NameForms.middle_names_agree never called

  if @is_confirmed() {
    if not loops.has_link(@child, @parent) { return none }
    return Doubt { link: self, reasons: [:own_ancestor] }
  }

  var reasons = List<Reason>()
  if @is_contradicted_by(@child.name, farm, criteria.forms) {
    reasons.push(:patronymic_in_register)
  }

  strays = @child.sightings.filter(seen => @is_contradicted_by(seen.name, farm, criteria.forms))
  if not strays.is_empty() { reasons.push(:patronymic_in_census(strays)) }
  if not @role.suits(@parent.name) { reasons.push(:wrong_sex) }
  if unlikely_age(@child.sightings, @parent.sightings, @role, criteria.tolerance) is some(gap) {
    reasons.push(:age(gap))
  }

  if early_census(@child.sightings, @parent.sightings, @role, criteria.tolerance) is some(cited) {
    reasons.push(:seen_too_early(cited))
  }

  if loops.has_link(@child, @parent) { reasons.push(:own_ancestor) }
  if households.likelier_parent(self, farm, criteria) is some(candidate) {
    reasons.push(:household(candidate))
  }

  if reasons.is_empty() { none } else { Doubt { link: self, reasons } }
}

fn Link.is_confirmed(self) -> Bool { @child.confirmed.has(@role) }

// Whether this name of the child's points to some other parent.
pub fn Link.is_contradicted_by(self, name: Name, farm: Farm, forms: NameForms) -> Bool {
  claim if grounds.has_recorded_parent(self, farm) {
    result == grounds.points_elsewhere(name, self, farm, forms)
  }

  @origin_of(name, farm, forms) is :someone_else
}

// Whether the historian has to list the parent's genitive before the patronymic can be checked.
pub fn Link.needs_genitive(self, farm: Farm, forms: NameForms) -> Bool {
  claim if grounds.has_recorded_parent(self, farm) {
    result == grounds.is_unchecked(self, farm, forms)
  }

  if @is_confirmed() { return false }
  @origin_of(@child.name, farm, forms) is :unlisted
    or @child.sightings.any(seen => @origin_of(seen.name, farm, forms) is :unlisted)
}

// A last name counts only against a father, since few children are named for their mother.
fn Link.origin_of(self, name: Name, farm: Farm, forms: NameForms) -> Origin? {
  match @role {
    :father => origin(name, @parent.name, farm.parent(@child, :mother)?.name, forms)
    :mother => none
  }
}

// Whose first name a last name was made from. `unlisted` means that the name forms don't say.
type Origin = a_parent | someone_else | unlisted

// Returns none if the child's name has no patronymic.
fn origin(child: Name, father: Name, mother: Name?, forms: NameForms) -> Origin? {
  claim (result is none) == (child.patronymic is none)

  // A last name that comes from either parent's first name is never held against them.
  claim if child.patronymic is some(last) {
    (result == :a_parent)
      == (forms.derives(last, father) or (mother is some(her) and forms.derives(last, her)))
  }

  last = try child.patronymic
  if forms.derives(last, father) { return :a_parent }
  if mother is some(her) and forms.derives(last, her) { return :a_parent }
  if forms.knows_a_genitive_of(father) or forms.stems.has(last.stem) {
    :someone_else
  } else {
    :unlisted
  }
}

// If every age on record makes the parent too young or too old, returns the nearest miss.
pub fn unlikely_age(
  children: [Sighting],
  parents: [Sighting],
  role: Role,
  tolerance: Tolerance,
) -> AgeGap? {
  claim (result is not none) == grounds.ages_rule_out(children, parents, role, tolerance)
  claim if result is some(gap) { grounds.is_nearest_miss(gap, children, parents, role) }

  var nearest: AgeGap? = none
  for children_done, child in children {
    // `nearest` is a pair that misses by more than the tolerance.
    invariant if nearest is some(gap) { is_miss(gap, children, parents, role, tolerance) }

    // No pair so far comes nearer.
    invariant none_is_nearer(nearest, children[..children_done], parents, role)

    child_born = child.birth_year() else continue
    for parents_done, parent in parents {
      invariant none_is_nearer(nearest, children[..children_done], parents, role)

      // Nor does this child, with any parent so far.
      invariant none_is_nearer(nearest, [child], parents[..parents_done], role)

      parent_born = parent.birth_year() else continue
      years = child_born - parent_born
      miss = years_outside(role, years)
      if miss <= tolerance { return none }
      if nearest is some(gap) and years_outside(role, gap.years) <= miss { continue }
      nearest = AgeGap { child, parent, years }
    }
  }

  nearest
}

spec fn none_is_nearer(
  nearest: AgeGap?,
  children: [Sighting],
  parents: [Sighting],
  role: Role,
) -> Bool {
  match nearest {
    some(gap) => grounds.all_miss_by(grounds.years_off(gap.years, role), children, parents, role)
    none => not (grounds.has_age(children) and grounds.has_age(parents))
  }
}

spec fn is_miss(
  gap: AgeGap,
  children: [Sighting],
  parents: [Sighting],
  role: Role,
  tolerance: Int,
) -> Bool {
  children.has(gap.child)
    and parents.has(gap.parent)
    and grounds.age_at_birth(gap.child, gap.parent) == gap.years
    and grounds.years_off(gap.years, role) > tolerance
}

fn years_outside(role: Role, age: Int) -> Int {
  claim result == grounds.years_off(age, role)

  (age - age.clamp(role.youngest, role.oldest)).abs()
}

// Someone with no age on record was born by their earliest census. That can make a parent too young
// for such a child, or such a parent too old.
fn early_census(
  children: [Sighting],
  parents: [Sighting],
  role: Role,
  tolerance: Tolerance,
) -> EarlyCensus? {
  claim (result is not none) == grounds.census_rules_out(children, parents, role, tolerance)
  claim if result is some(cited) {
    grounds.gives_earliest_birth(cited.child, children)
      and grounds.gives_earliest_birth(cited.parent, parents)
  }

  child = try earliest_born(children)
  parent = try earliest_born(parents)
  years = child.born_by() - parent.born_by()
  is_ruled_out = match (child.age, parent.age) {
    (none, some(_)) => years < role.youngest - tolerance
    (some(_), none) => years > role.oldest + tolerance
    else => false
  }

  if is_ruled_out { EarlyCensus { child, parent } } else { none }
}

// Returns the first sighting whose age gives the earliest birth, or else the earliest sighting.
fn earliest_born(life: [Sighting]) -> read Sighting? {
  claim (result is none) == life.is_empty()
  claim if result is some(found) { grounds.gives_earliest_birth(found, life) }

  life.min_by(seen => (seen.age is none, seen.born_by()))
}
