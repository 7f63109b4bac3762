import ./samples { criteria, seen }

fn slips(life: List<Sighting>) -> List<Int> { among(life, criteria()).map(each => Int(each.line)) }

// Two sightings of a man who was born in 1800.
fn steady() -> List<Sighting> { [seen(2, 1835, 35), seen(3, 1840, 40)] }

test "a slip puts the birth beyond the tolerance, and at most 10 years off" {
  expect slips(steady() + [seen(4, 1845, each(35, 42, 48, 55))]) == [4]
  expect slips(steady() + [seen(4, 1845, each(34, 43, 47, 56))]) == []
}

test "the 10 years are counted from the nearest other birth" {
  expect slips([seen(2, 1835, 35), seen(3, 1840, 38), seen(4, 1845, 33)]) == [4]
}

test "it takes three written ages" {
  expect slips([]) == []
  expect slips([seen(2, 1835, 35), seen(3, 1840, none), seen(4, 1845, 40)]) == []
}

test "a blank age is never a slip" {
  expect slips(steady() + [seen(4, 1845, 45), seen(5, 1790, none)]) == []
}

test "another sighting has to have the household, though it needn't have an age" {
  moved = seen(4, 1845, 40, at: "nes")
  expect slips(steady() + [moved]) == []
  expect slips(steady() + [moved, seen(5, 1850, none, at: "nes")]) == [4]
}

test "no conflict of any kind may be left" {
  left = each(seen(5, 1850, 45), seen(5, 1835, 35), seen(5, 1850, 50, "Magnús"))
  expect slips(steady() + [seen(4, 1845, 40), left]) == []
  expect slips(steady() + [each(seen(4, 1840, 35), seen(4, 1845, 40, "Magnús"))]) == []
}

test "an age isn't a slip if a blank one would conflict too" {
  expect slips([seen(2, 1835, 2), seen(3, 1845, 5), seen(4, 1850, 10)]) == []
  expect slips(steady() + [seen(4, 1920, 115)]) == []
}

test "either end of a drift may be the slip" {
  expect slips([seen(2, 1845, 22), seen(3, 1840, 18), seen(4, 1835, 15)]) == [2, 4]
}
