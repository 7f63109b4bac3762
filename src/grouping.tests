import random
import ./samples { criteria, seen }

fn lines_of_groups(entry: [Sighting]) -> Text {
  groups = split(entry, criteria()) else return "not split"
  "{groups.map(group => group.map(each => each.line).sorted())}"
}

test "two men born thirty years apart are told apart" {
  entry = [seen(2, 1835, 15), seen(3, 1835, 45), seen(4, 1845, 56), seen(5, 1850, 29)]
  expect lines_of_groups(entry) == "[[3, 4], [2, 5]]"
}

test "only ages split an entry" {
  expect lines_of_groups([]) == "not split"
  expect lines_of_groups([seen(2, 1835, 30), seen(3, 1835, 31, "Magnús")]) == "not split"
}

test "ages that drift a little at each census still conflict in the end" {
  entry = [seen(2, 1830, 30), seen(3, 1840, 38), seen(4, 1850, 46)]
  expect lines_of_groups(entry) == "[[2, 3], [4]]"
}

test "once an entry is split, other conflicts keep sightings apart too" {
  entry = [seen(2, 1830, 30), seen(3, 1840, 40, "Jón Magnússon"), seen(4, 1850, 5)]
  expect lines_of_groups(entry) == "[[2], [3], [4]]"
}

test "a sighting that fits two people stays with its household" {
  entry = [
    seen(2, 1830, 30),
    seen(3, 1840, each(38, none), at: "bakki"),
    seen(4, 1850, 46, at: "bakki"),
  ]
  expect lines_of_groups(entry) == "[[2], [3, 4]]"
}

test "a household isn't kept together at the cost of an extra person" {
  entry = [
    seen(2, 1830, 30),
    seen(3, 1840, 38, at: "bakki"),
    seen(4, 1850, 47, at: "bakki"),
    seen(5, 1860, 55),
  ]
  expect lines_of_groups(entry) == "[[2, 3], [4, 5]]"
}

test "a household that has to be parted doesn't part the others" {
  drifting: Group = [
    seen(2, 1830, 30),
    seen(3, 1835, 33, at: "bakki"),
    seen(4, 1840, 37, at: "bakki"),
    seen(5, 1845, 40),
  ]
  with_blank = [seen(6, 1870, 30, at: "á"), seen(7, 1880, none, at: "á")]
  expect lines_of_groups(drifting + with_blank) == "[[2, 3], [4, 5], [6, 7]]"

  neighbors = [
    seen(6, 1870, 30, at: "á"),
    seen(7, 1870, 29, at: "nes"),
    seen(8, 1880, 39, at: "á"),
    seen(9, 1880, 40, at: "nes"),
  ]
  expect lines_of_groups(drifting + neighbors) == "[[2, 3], [4, 5], [6, 8], [7, 9]]"
}

type Birth = Int where 1800 <= it <= 1812
type Draws = List<(Birth, Bool)> where it.size <= 12

test "when only ages conflict, no fewer people would do" (draws: Draws) {
  var entry = List<Sighting>()
  for at, (born, has_moved) in draws {
    year = 1820 + at
    entry.push(seen(at, year, year - born, at: if has_moved { "bakki" } else { "hóll" }))
  }

  // Each of these births conflicts with all the others, so each needs a person of its own.
  var apart = List<Int>()
  for born in draws.map(draw => draw.0).sorted() {
    if apart.all(other => born - other > 2) { apart.push(born) }
  }

  expect split(entry, criteria())?.size == if apart.size > 1 { some(apart.size) } else { none }
}

// Each sighting is in a census of its own, so that only ages conflict.
fn draw_entry(seed: u64, has_late_blanks: Bool) -> List<Sighting> {
  var rng = random.new(seed), entry = List<Sighting>()
  for at in 0..2 + rng.below(8) {
    year = 1808 + at
    age: Int? = if rng.below(6) == 0 { none } else { rng.below(9) + at }
    home = "farm {rng.below(4)}"
    is_late = has_late_blanks and rng.below(3) == 0
    entry.push(
      if is_late { seen(at, year + 104, none, at: home) } else { seen(at, year, age, at: home) }
    )
  }

  entry
}

// Tries every way to share out the parts among the people.
fn can_share_out(parts: [Group], people: [Group]) -> Bool {
  part = parts.first() else return true
  for at, person in people {
    life = person + part
    if life.any(a => life.any(b => criteria().conflict(a, b) is not none)) { continue }
    var tried = copy people
    tried[at] = life
    if can_share_out(parts[1..], tried) { return true }
    if person.is_empty() { break }
  }

  false
}

test "when only ages conflict, a household is parted only to save a person" {
  has_late_blanks = each(false, true)
  for seed in 0..500 {
    groups = split(draw_entry(u64(seed), has_late_blanks), criteria()) else continue
    stays = groups.flat_map(group => group.group_by(each => each.place.household).values())
    for later, stay in stays {
      for earlier in 0..later {
        if stays[earlier][0].place.household != stay[0].place.household { continue }
        var joined = copy stays
        joined[earlier].extend(stay)
        _ = joined.remove(later)
        expect not can_share_out(joined, List.filled(groups.size, Group()))
      }
    }
  }
}

test "no fewer people would do when blank ages are a lifetime apart" {
  for seed in 0..500 {
    entry = draw_entry(u64(seed), has_late_blanks: true)
    groups = split(entry, criteria()) else continue
    expect not can_share_out(one_each(entry), List.filled(groups.size - 1, Group()))
  }
}
