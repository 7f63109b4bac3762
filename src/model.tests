// A slow model of the report, written from SPEC.md, NOTES.md and README.md. It sees only a drawn
// farm and what was printed, and uses none of the program's code. Where the rules leave a choice,
// as between two groupings, it checks the program's choice.
import ./drawn { FullName, Middle, Person, Ruled, Sample, Seen }

type Lines = List<Text>

// Returns whether there was anything to report.
pub fn check_report(printed: Str, written: Sample) -> Bool {
  has_unmatched = check_rulings(printed, written)
  farm = as_ruled(written)
  fused = farm.people.filter(person => is_fused(person, farm) and slips(person, farm).is_empty())
  fusions = section("LIKELY FUSED ENTRIES", printed)
  expect fusions.size == fused.size
  for at, person in fused { check_fusion(fusions[at], person, farm) }

  slipped = farm.people.filter(person => slips(person, farm).size > 0)
  possible = section("POSSIBLE SLIPS", printed)
  expect possible.size == slipped.size
  for at, person in slipped { check_fusion(possible[at], person, farm) }

  unfit =
    farm.people.filter(person => not (clashing(person, farm) + misnamed(person, farm)).is_empty())
  mismatches = section("OTHER CONFLICTS", printed)
  expect mismatches.size == unfit.size
  for at, person in unfit { check_mismatch(mismatches[at], person, farm) }

  doubts = ties(farm).map(tie => describe_doubt(tie, farm)).filter(lines => lines.size > 1)
  expect section("DOUBTFUL PARENTS", printed) == doubts

  unchecked = ties(farm).filter(tie => is_unchecked(tie, farm)).map(describe_unchecked)
  expect section("PATRONYMICS THAT COULDN'T BE CHECKED", printed) == unchecked

  numbers = printed.lines()[..2].join(" ").words().filter_map(word => word.to_int())
  var counts: List<Int> = [farm.people.size, farm.census.size, farm.tolerance, fused.size]
  if slipped.size > 0 { counts.push(slipped.size) }
  expect numbers == counts + [unfit.size, doubts.size]
  has_unmatched or fused.size + slipped.size + unfit.size + doubts.size + unchecked.size > 0
}

// Returns whether any ruling matches nothing.
fn check_rulings(printed: Str, farm: Sample) -> Bool {
  rulings = farm.rulings else []
  unmatched = rulings.filter(ruling => {
    not farm.census.any(seen => matches_line(ruling, seen))
      and not farm.people.any(child => matches_parent(ruling, child))
  })

  expect section("RULINGS THAT MATCH NOTHING", printed) == unmatched.map(describe_unmatched)
  applied = "Applied {rulings.size - unmatched.size} of {rulings.size.with_noun("ruling")}."
  expect (printed.lines().get(2) else "") == if farm.rulings is none { "" } else { applied }
  unmatched.size > 0
}

fn describe_unmatched(ruling: Ruled) -> Lines {
  ["Rulings line {ruling.line} ({ruling.word.name}, E{ruling.entry}) matches nothing."]
}

fn matches_line(ruling: Ruled, seen: Seen) -> Bool {
  about = ruling.about
  seen.entry == ruling.entry
    and seen.year == about.year
    and seen.home.place == about.home.place
    and (ruling.word is :twice
      or (ruling.word is :age and seen.age == about.age)
      or (ruling.word is :name and have_same_words(seen.name, about.name)))
}

fn have_same_words(a: FullName, b: FullName) -> Bool {
  a.title.words == b.title.words
    and a.first == b.first
    and a.middle.letters == b.middle.letters
    and a.last == b.last
}

fn matches_parent(ruling: Ruled, child: Person) -> Bool {
  child.id == ruling.entry
    and ((ruling.word is :father and child.father == ruling.parent)
      or (ruling.word is :mother and child.mother == ruling.parent))
}

fn as_ruled(written: Sample) -> Sample {
  var farm = copy written
  for ruling in written.rulings else [] {
    for child in written.people {
      if matches_parent(ruling, child) { farm.people[child.id].confirmed.push(ruling.word) }
    }

    for at, seen in written.census {
      if not matches_line(ruling, seen) { continue }
      edit ruled = farm.census[at]
      if ruling.word is :twice { ruled.is_twice = true }
      if ruling.word is :age { ruled = Seen { ..ruled, age: none, slipped_age: seen.age } }
      if ruling.word is :name {
        ruled = Seen { ..ruled, name: written.people[ruling.entry].name, slipped_name: seen.name }
      }
    }
  }

  farm
}

// Returns the paragraphs under a title, without their indents or the padding between columns.
fn section(title: Str, printed: Str) -> List<Lines> {
  var paragraphs = List<Lines>(), is_inside = false
  for paragraph in printed.split_text("\n\n") {
    if paragraph == paragraph.upper_ascii() {
      is_inside = paragraph == title
    } else if is_inside {
      paragraphs.push(paragraph.lines().map(line => line.words().list().join(" ")))
    }
  }

  paragraphs
}

fn cite_entry(person: Person) -> Text {
  "{person.name.written()} (E{person.id}, register line {person.line})"
}

fn cite(seen: Seen) -> Text {
  var year = "{seen.year}", name = seen.name.written(), age = "no age"
  if seen.is_twice { year.add(" (twice)") }
  if seen.slipped_name is some(slipped) { name = "{slipped.written()} (slip)" }
  if seen.age is some(years) { age = "age {years}" }
  if seen.slipped_age is some(years) { age = "age {years} (slip)" }
  "census line {seen.line} {year} {seen.home.text} {name} {age}"
}

fn sightings(person: Person, farm: Sample) -> List<Seen> {
  farm.census.filter(seen => seen.entry == person.id)
}

fn birth(seen: Seen) -> Int? { seen.year - (try seen.age) }

fn names_agree(a: FullName, b: FullName) -> Bool {
  a.first.root == b.first.root
    and (a.last.root is none or b.last.root is none or a.last.root == b.last.root)
    and middle_names_agree(a, b)
}

// A word is a middle name only before a patronymic.
fn middle_names_agree(a: FullName, b: FullName) -> Bool {
  if a.last.root is none or b.last.root is none { return true }
  (ours, theirs) = (a.middle.letters.char_list(), b.middle.letters.char_list())
  ours.first_items(theirs.size) == theirs.first_items(ours.size)
    or starts_a_spelling(a.middle, b.middle)
    or starts_a_spelling(b.middle, a.middle)
}

fn starts_a_spelling(short: Middle, full: Middle) -> Bool {
  root = full.root else return false
  drawn.spellings_of(root).words().any(spelling => spelling.starts_with(short.letters))
}

// Returns the years in which a sighting allows the birth.
fn possible_births(seen: Seen) -> List<Int> {
  if birth(seen) is some(year) { [year] } else { List.filled_by(111, age => seen.year - age) }
}

// Returns the births that come nearest to each other.
fn nearest_births(a: Seen, b: Seen) -> (Int, Int) {
  theirs = possible_births(b)
  possible_births(a)
      .map(born => (born, born.clamp(theirs[theirs.size - 1], theirs[0])))
      .min_by(((one, other)) => (one - other).abs())
    else panic("a sighting allows some birth")
}

fn ages_conflict(a: Seen, b: Seen, farm: Sample) -> Bool {
  (one, other) = nearest_births(a, b)
  (one - other).abs() > farm.tolerance
}

// Returns the sentence that says why two sightings can't belong to one life, if they can't.
fn clash(a: Seen, b: Seen, farm: Sample) -> Text? {
  both = "Census lines {a.line} and {b.line}"
  if ages_conflict(a, b, farm) {
    (one, other) = nearest_births(a, b)
    gap = (one - other).abs().with_noun("year")
    return "{both} put the birth {when_born(a, one)} and {when_born(b, other)}, {gap} apart."
  }

  if a.year == b.year and a.line != b.line and not a.is_twice and not b.is_twice {
    return "{both} are both in the census of {a.year}."
  }

  if not names_agree(a.name, b.name) { return "{both} have names that aren't listed as variants." }
  none
}

fn when_born(seen: Seen, year: Int) -> Text {
  if seen.age is not none { return "in {year}" }
  if year == seen.year { "by {year}" } else { "in {year} or later" }
}

fn clashes(ours: [Seen], theirs: [Seen], farm: Sample) -> Lines {
  ours.flat_map(a => theirs.filter_map(b => clash(a, b, farm)))
}

fn is_fused(person: Person, farm: Sample) -> Bool {
  life = sightings(person, farm)
  life.any(a => life.any(b => ages_conflict(a, b, farm)))
}

// Tries each written age in turn as a blank one.
fn slips(person: Person, farm: Sample) -> List<Seen> {
  life = sightings(person, farm)
  if not is_fused(person, farm) or life.filter_map(birth).size < 3 { return [] }
  life.filter(seen => {
    born = birth(seen) else return false
    others = life.filter(other => other != seen)
    blanked = others + [Seen { ..seen, age: none }]
    others.filter_map(birth).any(year => born - 10 <= year <= born + 10)
      and others.any(other => other.home.place == seen.home.place)
      and clashes(blanked, blanked, farm).is_empty()
  })
}

fn check_fusion(printed: [Text], person: Person, farm: Sample) {
  var groups = List<List<Seen>>()
  for line in printed {
    if line.starts_with("Person") and line.ends_with(":") { groups.push([]) }
    if line.starts_with("census line") {
      expect farm.census.any(seen => cite(seen) == line)
      groups[groups.size - 1].extend(farm.census.filter(seen => cite(seen) == line))
    }
  }

  expect groups.flat_map(group => group).sorted_by(seen => seen.line) == sightings(person, farm)
  verb = if slips(person, farm).is_empty() { "is probably" } else { "may be" }
  var expected: Lines = ["{cite_entry(person)} {verb} {groups.size} people."]
  for at, group in groups {
    expect group.size > 0 and clashes(group, group, farm) == []
    expected += describe_person(at, groups, farm)
    for tie in ties(farm) {
      if tie.parent == person and raised(group, tie, farm) {
        expected.push("Probably the parent of {cite_entry(tie.child)}, who shared a household.")
      }
    }
  }

  // Every two people are kept apart by a clash, which is one of ages if there is one.
  for other in 0..groups.size {
    for one in 0..other {
      all = clashes(groups[one], groups[other], farm)
      of_ages = all.filter(sentence => sentence.contains("put the birth"))
      allowed = (if of_ages.is_empty() { all } else { of_ages }).map(
        sentence => "Person {one + 1} isn't person {other + 1}. {sentence}"
      )
      expect printed.count(line => allowed.has(line)) == 1
      expected.extend(printed.filter(line => allowed.has(line)))
    }
  }

  expected += slips(person, farm).map(seen => "Or the age on census line {seen.line} is a slip.")
  expect printed == expected
}

fn describe_person(at: Size, groups: [List<Seen>], farm: Sample) -> Lines {
  life = groups[at].sorted_by(seen => seen.year)
  births = life.filter_map(birth).sorted()
  born: Text = match (births.first(), births.last()) {
    (some(first), some(last)) if first < last => "born about {first}-{last}"
    (some(year), _) => "born about {year}"
    else => "of unknown age"
  }

  var lines: Lines = ["Person {at + 1}, {born}:"]
  lines += life.map(cite)
  for seen in life {
    var others = Lines()
    for other, group in groups {
      if other != at and clashes([seen], group, farm).is_empty() { others.push("{other + 1}") }
    }

    if others.size > 0 {
      lines.push("Census line {seen.line} could also be person {others.join(" or ")}.")
    }
  }

  lines
}

// Returns the sightings that are in a conflict which no split shows.
fn clashing(person: Person, farm: Sample) -> List<Seen> {
  life = sightings(person, farm)
  life.filter(seen => not is_fused(person, farm) and clashes([seen], life, farm).size > 0)
}

fn misnamed(person: Person, farm: Sample) -> List<Seen> {
  sightings(person, farm).filter(seen => not names_agree(seen.name, person.name))
}

fn check_mismatch(printed: [Text], person: Person, farm: Sample) {
  unfit = clashing(person, farm)
  real = clashes(unfit, unfit, farm)
  cited = printed.filter(line => real.has(line))
  for seen in unfit {
    expect cited.any(
      line => line.contains("lines {seen.line} and") or line.contains("and {seen.line} ")
    )
  }

  var expected: Lines = ["{cite_entry(person)} has sightings that don't fit."]
  expected += sightings(person, farm).map(cite) + cited
  for seen in misnamed(person, farm) {
    expected.push(
      "The name on census line {seen.line} isn't listed as a variant of the register's."
    )
  }

  expect printed == expected
}

// A child, and one of the parents that the register gives it.
data Tie { child: Person, parent: Person, is_father: Bool }

fn Tie.role(self) -> Str {
  if @is_father { "father" } else { "mother" }
}

fn Tie.is_confirmed(self) -> Bool { @child.confirmed.any(word => word.name == @role()) }

fn ties(farm: Sample) -> List<Tie> {
  var found = List<Tie>()
  for child in farm.people {
    if child.father is some(id) {
      found.push(Tie { child, parent: farm.people[id], is_father: true })
    }

    if child.mother is some(id) {
      found.push(Tie { child, parent: farm.people[id], is_father: false })
    }
  }

  found
}

// Returns a heading, and then the lines of each reason.
fn describe_doubt(tie: Tie, farm: Sample) -> Lines {
  role = tie.role()
  var lines: Lines = ["{cite_entry(tie.child)} has a doubtful {role}, {cite_entry(tie.parent)}."]
  if tie.is_confirmed() { return lines + describe_loop(tie, farm) }
  if is_stray(tie.child.name, tie, farm) {
    lines.push("In the register, the last name isn't from a recorded parent's first name.")
  }

  strays = sightings(tie.child, farm).filter(seen => is_stray(seen.name, tie, farm))
  if strays.size > 0 {
    lines.push("In the census, the last name isn't from a recorded parent's first name:")
    lines += strays.map(cite)
  }

  if is_other_sex(tie.parent.name, tie) {
    lines.push("The {role}'s own last name is one of the other sex.")
  }

  lines += describe_age(tie, farm) + describe_early_census(tie, farm)
  lines + describe_loop(tie, farm) + describe_household(tie, farm)
}

fn describe_loop(tie: Tie, farm: Sample) -> Lines {
  if not descends_from(tie.parent, tie.child, farm.people.size, farm) { return [] }
  ["This makes the entry its own ancestor, as when two generations are fused."]
}

// Nothing tells the program that Arnarson comes from Örn.
fn comes_from(name: FullName, parent: FullName) -> Bool {
  name.last.root == parent.first.root and parent.first.root != :orn
}

fn is_unexplained(name: FullName, tie: Tie, farm: Sample) -> Bool {
  tie.is_father
    and name.last.root is not none
    and not ties(farm).any(each => each.child == tie.child and comes_from(name, each.parent.name))
}

fn is_unlisted(name: FullName, tie: Tie) -> Bool {
  name.last.root == :orn and tie.parent.name.first.root == :orn
}

fn is_stray(name: FullName, tie: Tie, farm: Sample) -> Bool {
  is_unexplained(name, tie, farm) and not is_unlisted(name, tie)
}

fn is_unchecked(tie: Tie, farm: Sample) -> Bool {
  names = sightings(tie.child, farm).map(seen => seen.name) + [tie.child.name]
  not tie.is_confirmed()
    and names.any(name => is_unexplained(name, tie, farm) and is_unlisted(name, tie))
}

fn describe_unchecked(tie: Tie) -> Lines {
  ["{cite_entry(tie.child)}: list the genitive of the father's name, {tie.parent.name.written()}."]
}

fn is_other_sex(name: FullName, tie: Tie) -> Bool {
  name.last.root is not none and name.last.is_daughter == tie.is_father
}

fn years_off(age: Int, tie: Tie) -> Int {
  max(15 - age, age - if tie.is_father { 80 } else { 50 })
}

fn describe_age(tie: Tie, farm: Sample) -> Lines {
  pairs = sightings(tie.child, farm).flat_map(child => {
    sightings(tie.parent, farm)
      .filter_map(parent => (child, parent, (try birth(child)) - (try birth(parent))))
  })

  (child, parent, age) = pairs.min_by(pair => years_off(pair.2, tie)) else return []
  if years_off(age, tie) <= farm.tolerance { return [] }
  when: Text = if age < 0 {
    "born {(-age).with_noun("year")} after the child"
  } else {
    "{age} at the birth"
  }

  ["The {tie.role()} would have been {when}:", cite(child), cite(parent)]
}

// Someone with no age on record may have been born in any year up to their earliest census.
fn births_on_record(life: [Seen]) -> List<(Seen, Int)> {
  dated = life.filter_map(seen => (seen, try birth(seen)))
  if dated.size > 0 { return dated }
  earliest = life.min_by(seen => seen.year) else return []
  List.filled_by(300, back => (earliest, earliest.year - back))
}

fn describe_early_census(tie: Tie, farm: Sample) -> Lines {
  (children, parents) = (sightings(tie.child, farm), sightings(tie.parent, farm))
  if children.any(seen => seen.age is not none) == parents.any(seen => seen.age is not none) {
    return []
  }

  parents_births = births_on_record(parents)
  var nearest: (Seen, Seen, Int)? = none
  for (child, childs_birth) in births_on_record(children) {
    for (parent, parents_birth) in parents_births {
      miss = years_off(childs_birth - parents_birth, tie)
      if miss <= farm.tolerance { return [] }
      if miss < (nearest?.2 else miss + 1) { nearest = (child, parent, miss) }
    }
  }

  (child, parent, _) = nearest else return []
  ages = if tie.is_father { "15 to 80" } else { "15 to 50" }
  ["The {tie.role()} can't have been {ages} at the birth:", cite(child), cite(parent)]
}

fn descends_from(person: Person, ancestor: Person, generations: Int, farm: Sample) -> Bool {
  person == ancestor
    or (generations > 0 and ties(farm).any(tie => {
      tie.child == person and descends_from(tie.parent, ancestor, generations - 1, farm)
    }))
}

fn are_housemates(a: Seen, b: Seen) -> Bool {
  a != b and a.year == b.year and a.home.place == b.home.place
}

fn describe_household(tie: Tie, farm: Sample) -> Lines {
  life = sightings(tie.child, farm)
  if life.any(child => sightings(tie.parent, farm).any(parent => are_housemates(child, parent))) {
    return []
  }

  for child in life {
    adult = farm.census.first_where(seen => is_likelier(seen, child, tie, farm)) else continue
    who: Text = if adult.entry is some(id) { "entry E{id}" } else { "who has no entry" }
    return [
      "The child is never seen with this {tie.role()}, but lives with a likelier one, {who}:",
      cite(child),
      cite(adult),
    ]
  }

  []
}

fn is_likelier(adult: Seen, child: Seen, tie: Tie, farm: Sample) -> Bool {
  life = farm.census.filter(seen => adult.entry is not none and seen.entry == adult.entry)
  childs_births = known_births(child, sightings(tie.child, farm))
    .filter(born => child.year - 15 < born <= child.year + farm.tolerance)
  are_housemates(adult, child)
    and adult.entry != child.entry
    and not is_other_sex(adult.name, tie)
    and childs_births.size > 0
    and any_birth_suits(known_births(adult, life), childs_births, tie, farm)
    and (adult.name.first.root == tie.parent.name.first.root
      or (comes_from(child.name, adult.name) and is_stray(child.name, tie, farm)))
}

fn raised(life: [Seen], tie: Tie, farm: Sample) -> Bool {
  sightings(tie.child, farm).any(child => {
    life.any(adult => are_housemates(adult, child) and is_of_age(adult, life, child, tie, farm))
  })
}

fn is_of_age(adult: Seen, life: [Seen], child: Seen, tie: Tie, farm: Sample) -> Bool {
  var childs_births = known_births(child, sightings(tie.child, farm))

  // A child with no age on record may have been born in any earlier year.
  if childs_births.is_empty() {
    childs_births = List.filled_by(200, back => child.year - back)
  }

  any_birth_suits(known_births(adult, life), childs_births, tie, farm)
}

fn any_birth_suits(births: [Int], childs_births: [Int], tie: Tie, farm: Sample) -> Bool {
  births.is_empty()
    or births.any(
      born => childs_births.any(childs => years_off(childs - born, tie) <= farm.tolerance)
    )
}

fn known_births(seen: Seen, life: [Seen]) -> List<Int> {
  if birth(seen) is some(year) { [year] } else { life.filter_map(birth) }
}
