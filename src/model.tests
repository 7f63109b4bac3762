// A slow model of the report, written from SPEC.md, NOTES.md and README.md. It sees only a drawn
// farm and what was printed, and uses none of the program's code. Where the rules leave a choice,
// as between two groupings, it checks the program's choice.
import ./drawn { FullName, Person, Sample, Seen }

type Lines = List<Text>

pub fn check_report(printed: Str, farm: Sample) {
  fused = farm.people.filter(person => is_fused(person, farm))
  fusions = section("LIKELY FUSED ENTRIES", printed)
  expect fusions.size == fused.size
  for at, person in fused { check_fusion(fusions[at], person, farm) }

  unfit =
    farm.people.filter(person => not (clashing(person, farm) + misnamed(person, farm)).is_empty())
  mismatches = section("OTHER CONFLICTS", printed)
  expect mismatches.size == unfit.size
  for at, person in unfit { check_mismatch(mismatches[at], person, farm) }
}

// Returns the paragraphs under a title, without their indents or the padding between columns.
fn section(title: Str, printed: Str) -> List<Lines> {
  var paragraphs = List<Lines>(), is_inside = false
  for paragraph in printed.split_text("\n\n") {
    if paragraph == paragraph.upper_ascii() {
      is_inside = paragraph == title
    } else if is_inside {
      paragraphs.push(paragraph.lines().map(line => line.words().list().join(" ")))
    }
  }

  paragraphs
}

fn cite_entry(person: Person) -> Text {
  "{person.name.written()} (E{person.id}, register line {person.line})"
}

fn cite(seen: Seen) -> Text {
  age: Text = if seen.age is some(years) { "age {years}" } else { "no age" }
  "census line {seen.line} {seen.year} {seen.home.text} {seen.name.written()} {age}"
}

fn sightings(person: Person, farm: Sample) -> List<Seen> {
  farm.census.filter(seen => seen.entry == person.id)
}

fn birth(seen: Seen) -> Int? { seen.year - (try seen.age) }

fn names_agree(a: FullName, b: FullName) -> Bool {
  a.first.root == b.first.root
    and (a.last.root is none or b.last.root is none or a.last.root == b.last.root)
}

fn ages_conflict(a: Seen, b: Seen, farm: Sample) -> Bool {
  match (birth(a), birth(b)) {
    (some(one), some(other)) => (one - other).abs() > farm.tolerance
    (some(born), none) => born > b.year + farm.tolerance
    (none, some(born)) => born > a.year + farm.tolerance
    (none, none) => false
  }
}

// Returns the sentence that says why two sightings can't belong to one life, if they can't.
fn clash(a: Seen, b: Seen, farm: Sample) -> Text? {
  both = "Census lines {a.line} and {b.line}"
  if ages_conflict(a, b, farm) {
    gap = ((birth(a) else a.year) - (birth(b) else b.year)).abs().with_noun("year")
    return "{both} put the birth {when_born(a)} and {when_born(b)}, {gap} apart."
  }

  if a.year == b.year and a.line != b.line { return "{both} are both in the census of {a.year}." }
  if not names_agree(a.name, b.name) { return "{both} have names that aren't listed as variants." }
  none
}

fn when_born(seen: Seen) -> Text {
  if birth(seen) is some(year) { "in {year}" } else { "by {seen.year}" }
}

fn clashes(ours: [Seen], theirs: [Seen], farm: Sample) -> Lines {
  ours.flat_map(a => theirs.filter_map(b => clash(a, b, farm)))
}

fn is_fused(person: Person, farm: Sample) -> Bool {
  life = sightings(person, farm)
  life.any(a => life.any(b => ages_conflict(a, b, farm)))
}

fn check_fusion(printed: [Text], person: Person, farm: Sample) {
  var groups = List<List<Seen>>()
  for line in printed {
    if line.starts_with("Person") and line.ends_with(":") { groups.push([]) }
    if line.starts_with("census line") {
      expect farm.census.any(seen => cite(seen) == line)
      groups[groups.size - 1].extend(farm.census.filter(seen => cite(seen) == line))
    }
  }

  expect groups.flat_map(group => group).sorted_by(seen => seen.line) == sightings(person, farm)
  var expected: Lines = ["{cite_entry(person)} is probably {groups.size} people."]
  for at, group in groups {
    expect group.size > 0 and clashes(group, group, farm) == []
    expected += describe_person(at, groups, farm)
  }

  // Every two people are kept apart by a clash, which is one of ages if there is one.
  for other in 0..groups.size {
    for one in 0..other {
      all = clashes(groups[one], groups[other], farm)
      of_ages = all.filter(sentence => sentence.contains("put the birth"))
      allowed = (if of_ages.is_empty() { all } else { of_ages }).map(
        sentence => "Person {one + 1} isn't person {other + 1}. {sentence}"
      )
      expect printed.count(line => allowed.has(line)) == 1
      expected.extend(printed.filter(line => allowed.has(line)))
    }
  }

  expect printed.filter(line => not line.starts_with("Probably the parent")) == expected
}

fn describe_person(at: Size, groups: [List<Seen>], farm: Sample) -> Lines {
  life = groups[at].sorted_by(seen => seen.year)
  births = life.filter_map(birth).sorted()
  born: Text = match (births.first(), births.last()) {
    (some(first), some(last)) if first < last => "born about {first}-{last}"
    (some(year), _) => "born about {year}"
    else => "of unknown age"
  }

  var lines: Lines = ["Person {at + 1}, {born}:"]
  lines += life.map(cite)
  for seen in life {
    var others = Lines()
    for other, group in groups {
      if other != at and clashes([seen], group, farm).is_empty() { others.push("{other + 1}") }
    }

    if others.size > 0 {
      lines.push("Census line {seen.line} could also be person {others.join(" or ")}.")
    }
  }

  lines
}

// Returns the sightings that are in a conflict which no split shows.
fn clashing(person: Person, farm: Sample) -> List<Seen> {
  life = sightings(person, farm)
  life.filter(seen => not is_fused(person, farm) and clashes([seen], life, farm).size > 0)
}

fn misnamed(person: Person, farm: Sample) -> List<Seen> {
  sightings(person, farm).filter(seen => not names_agree(seen.name, person.name))
}

fn check_mismatch(printed: [Text], person: Person, farm: Sample) {
  unfit = clashing(person, farm)
  real = clashes(unfit, unfit, farm)
  cited = printed.filter(line => real.has(line))
  for seen in unfit {
    expect cited.any(
      line => line.contains("lines {seen.line} and") or line.contains("and {seen.line} ")
    )
  }

  var expected: Lines = ["{cite_entry(person)} has sightings that don't fit."]
  expected += sightings(person, farm).map(cite) + cited
  for seen in misnamed(person, farm) {
    expected.push(
      "The name on census line {seen.line} isn't listed as a variant of the register's."
    )
  }

  expect printed == expected
}
