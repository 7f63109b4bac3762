import ./samples { criteria, seen }

fn conflict(a: Sighting, b: Sighting, tolerance: Tolerance = 2) -> Conflict? {
  found = criteria(tolerance).conflict(a, b)
  expect criteria(tolerance).conflict(b, a) == found
  found
}

test "ages conflict only beyond the tolerance" {
  expect conflict(seen(2, 1835, 30), seen(3, 1845, each(38, 40, 42))) is none
  expect conflict(seen(2, 1835, 30), seen(3, 1845, each(37, 43))) == :ages
  expect conflict(seen(2, 1835, 30), seen(3, 1845, 41), tolerance: 0) == :ages
}

test "a sighting with no age conflicts with someone who wasn't born yet" {
  expect conflict(seen(2, 1835, none), seen(3, 1845, each(8, 90))) is none
  expect conflict(seen(2, 1835, none), seen(3, 1845, 7)) == :ages
  expect conflict(seen(2, 1835, none), seen(3, 1845, none)) is none
}

test "a blank age is at most 110, give or take the tolerance, but a written one may be more" {
  earlier = each(seen(2, 1730, 30), seen(2, 1700, none))
  expect conflict(earlier, seen(3, 1812, none)) is none
  expect conflict(earlier, seen(3, 1813, none)) == :ages
  expect conflict(earlier, seen(3, 1811, none), tolerance: 0) == :ages
  expect conflict(earlier, seen(3, 1850, 150)) is none
}

test "two lines of one census are two people, even in one household" {
  expect conflict(seen(2, 1835, 30), seen(3, 1835, 31, at: each("hóll", "bakki"))) == :same_census
  expect conflict(seen(2, 1835, 30), seen(2, 1835, 30)) is none
}

test "moving to another household isn't a conflict" {
  expect conflict(seen(2, 1835, 30), seen(3, 1845, 40, at: "bakki")) is none
}

test "names conflict unless they're listed as variants" {
  expect conflict(seen(2, 1835, 30), seen(3, 1845, 40, "Joen Jonsen")) is none
  expect conflict(seen(2, 1835, 30), seen(3, 1845, 40, "Jón Magnússon")) == :names
}

test "another conflict doesn't hide one of ages" {
  expect conflict(seen(2, 1835, 30), seen(3, 1835, 5, "Jón Magnússon")) == :ages
}

test "a second count may share its census, but may still conflict by age or name" {
  again = Sighting { ..seen(3, 1835, 30), is_second_count: true }
  expect conflict(seen(2, 1835, 31), again) is none
  expect conflict(seen(2, 1835, 33), again) == :ages
  expect conflict(seen(2, 1835, 31, "Magnús"), again) == :names
}
