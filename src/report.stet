// Puts the findings into words.
import printf
import unicode
import ./farm { Entry, Farm }
import ./findings { Findings }
import ./fusion { Clash, Fusion }
import ./mismatch { Mismatch }
import ./parents { AgeGap, Doubt, Link, Reason }
import ./rulings { Ruling }
import ./sightings { Criteria, Sighting }

type Lines = List<Text>

pub fn write(found: Findings, farm: Farm, criteria: Criteria) -> Text {
  lines = summary(found, farm, criteria)
    + section("LIKELY FUSED ENTRIES", describe_fusions(found, criteria, as_slips: false))
    + section("POSSIBLE SLIPS", describe_fusions(found, criteria, as_slips: true))
    + section("OTHER CONFLICTS", found.mismatches.map(describe_mismatch))
    + section("DOUBTFUL PARENTS", found.doubts.map(describe_doubt))
    + section("PATRONYMICS THAT COULDN'T BE CHECKED", found.unchecked.map(describe_unchecked))
    + section("RULINGS THAT MATCH NOTHING", found.unmatched_rulings().map(describe_unmatched))

  // Cells may hold anything, and mustn't be able to control the terminal.
  lines.map(line => "{printf.replace_control_chars(line)}\n").join("")
}

fn summary(found: Findings, farm: Farm, criteria: Criteria) -> Lines {
  entries = farm.entries.size.with_noun("entry", "entries")
  census_lines = farm.census_line_count().with_noun("census line")
  tolerance = criteria.tolerance.with_noun("year")
  slips = found.fusions.count(fused => fused.may_be_slip())
  var splits = (found.fusions.size - slips).with_noun("likely fused entry", "likely fused entries")
  if slips > 0 { splits.add(", {slips.with_noun("possible slip")}") }
  mismatches = found.mismatches.size.with_noun("entry", "entries")
  doubts = found.doubts.size.with_noun("doubtful parent")
  var lines: Lines = [
    "Checked {entries} against {census_lines}, with an age tolerance of {tolerance}.",
    "Found {splits}, {mismatches} with other conflicts and {doubts}.",
  ]

  if found.tally is some(counted) {
    applied = counted.total - counted.unmatched.size
    lines.push("Applied {applied.with_commas()} of {counted.total.with_noun("ruling")}.")
  }

  lines
}

fn section(title: Str, paragraphs: [Lines]) -> Lines {
  if paragraphs.is_empty() { return [] }
  var lines: Lines = ["", title]
  for paragraph in paragraphs {
    lines.push("")
    lines.extend(paragraph)
  }

  lines
}

fn under(heading: Str, details: [Text]) -> Lines {
  var lines: Lines = [heading]
  for detail in details { lines.push("  {detail}") }
  lines
}

fn describe_fusions(found: Findings, criteria: Criteria, as_slips: Bool) -> List<Lines> {
  found.fusions.filter_map(fused => {
    if fused.may_be_slip() == as_slips { describe_fusion(fused, criteria) } else { none }
  })
}

fn describe_fusion(fused: Fusion, criteria: Criteria) -> Lines {
  var details = Lines()
  for person in 0..fused.people.size { details += describe_person(fused, person, criteria) }
  for other in 0..fused.people.size {
    for one in 0..other {
      reason = describe_clash(fused.clash_between(one, other, criteria))
      details.push("Person {one + 1} isn't person {other + 1}. {reason}")
    }
  }

  for seen in fused.slips {
    details.push("Or the age on census line {seen.line} is a slip.")
  }

  verb = if fused.may_be_slip() { "may be" } else { "is probably" }
  under("{cite_entry(fused.entry)} {verb} {fused.people.size} people.", details)
}

fn describe_person(fused: Fusion, person: Size, criteria: Criteria) -> Lines {
  life = fused.people[person].sorted_by(sighting => sighting.place.year)
  var details = cite_sightings(life)
  for sighting in life {
    others = fused.other_fits(sighting, person, criteria).map(other => "{other + 1}")
    if not others.is_empty() {
      details.push("Census line {sighting.line} could also be person {others.join(" or ")}.")
    }
  }

  for child in fused.children_of(person, criteria) {
    details.push("Probably the parent of {cite_entry(child)}, who shared a household.")
  }

  under("Person {person + 1}, {describe_birth(life)}:", details)
}

fn describe_birth(life: [Sighting]) -> Text {
  births = life.filter_map(sighting => sighting.birth_year())
  (some(earliest), some(latest)) = (births.min(), births.max()) else return "of unknown age"
  if earliest == latest { "born about {earliest}" } else { "born about {earliest}-{latest}" }
}

fn describe_mismatch(found: Mismatch) -> Lines {
  details = cite_sightings(found.entry.sightings)
    + found.clashes.map(describe_clash)
    + found.misnamed.map(
      each => "The name on census line {each.line} isn't listed as a variant of the register's."
    )
  under("{cite_entry(found.entry)} has sightings that don't fit.", details)
}

fn describe_clash(clash: Clash) -> Text {
  reason: Text = match clash.conflict {
    :ages => describe_ages(clash.first, clash.second)
    :same_census => "are both in the census of {clash.first.place.year}"
    :names => "have names that aren't listed as variants"
  }

  "Census lines {clash.first.line} and {clash.second.line} {reason}."
}

// Gives the two births that come nearest to each other.
fn describe_ages(first: Sighting, second: Sighting) -> Text {
  (one, other) = if first.born_by() < second.born_by() {
    (first.born_by(), second.born_from())
  } else {
    (first.born_from(), second.born_by())
  }

  gap = (one - other).abs().with_noun("year")
  "put the birth {when_born(first, one)} and {when_born(second, other)}, {gap} apart"
}

fn when_born(sighting: Sighting, year: Int) -> Text {
  if sighting.age is not none { return "in {year}" }
  if year == sighting.born_by() { "by {year}" } else { "in {year} or later" }
}

fn describe_doubt(doubt: Doubt) -> Lines {
  link = doubt.link
  under(
    "{cite_entry(link.child)} has a doubtful {link.role.name}, {cite_entry(link.parent)}.",
    doubt.reasons.flat_map(reason => describe_reason(reason, link)),
  )
}

fn describe_reason(reason: Reason, link: Link) -> Lines {
  role = link.role.name
  match reason {
    :patronymic_in_register => [
      "In the register, the last name isn't from a recorded parent's first name.",
    ]
    :patronymic_in_census(cited) => under(
      "In the census, the last name isn't from a recorded parent's first name:",
      cite_sightings(cited),
    )
    :wrong_sex => ["The {role}'s own last name is one of the other sex."]
    :age(gap) => under("The {role} {describe_gap(gap)}:", cite_sightings([gap.child, gap.parent]))
    :seen_too_early(cited) => under(
      "The {role} can't have been {link.role.youngest} to {link.role.oldest} at the birth:",
      cite_sightings([cited.child, cited.parent]),
    )
    :own_ancestor => ["This makes the entry its own ancestor, as when two generations are fused."]
    :household(candidate) => {
      who: Text = if candidate.adult.entry_id is some(id) {
        "entry {id}"
      } else {
        "who has no entry"
      }

      under(
        "The child is never seen with this {role}, but lives with a likelier one, {who}:",
        cite_sightings([candidate.child, candidate.adult.sighting]),
      )
    }
  }
}

fn describe_gap(gap: AgeGap) -> Text {
  if gap.years < 0 {
    "would have been born {(-gap.years).with_noun("year")} after the child"
  } else {
    "would have been {gap.years} at the birth"
  }
}

fn describe_unchecked(link: Link) -> Lines {
  ["{cite_entry(link.child)}: list the genitive of the father's name, {link.parent.name.written}."]
}

fn describe_unmatched(ruling: Ruling) -> Lines {
  ["Rulings line {ruling.line} ({ruling.word()}, {ruling.entry_id}) matches nothing."]
}

fn cite_entry(entry: Entry) -> Text {
  "{entry.name.written} ({entry.id}, register line {entry.line})"
}

fn cite_sightings(cited: [Sighting]) -> Lines {
  unicode.format_table(cited.map(cells_of), []).lines().map(line => "{line.trim_end()}")
}

fn cells_of(sighting: Sighting) -> List<Text> {
  [
    "census line {sighting.line}",
    if sighting.is_second_count {
      "{sighting.place.year} (twice)"
    } else {
      "{sighting.place.year}"
    },
    sighting.written_household,
    if sighting.has_slipped_name {
      "{sighting.name.written} (slip)"
    } else {
      sighting.name.written
    },
    cite_age(sighting),
    sighting.source,
  ]
}

fn cite_age(sighting: Sighting) -> Text {
  if sighting.slipped_age is some(age) { return "age {age} (slip)" }
  if sighting.age is some(age) { "age {age}" } else { "no age" }
}
