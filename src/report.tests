import ./samples { criteria }

fn report_on(register: [Str], census: [Str], ruled: [Str] = []) -> Text {
  var farm = samples.farm_of(register, census)
  _ = rulings.apply(samples.rulings_of(ruled), edit farm)
  write(findings.of(farm, none, criteria()), farm, criteria())
}

fn report_on_jon(census: [Str]) -> Text { report_on(["J,Jón Jónsson,,"], census) }

test "a sighting that fits two people is pointed out" {
  printed = report_on_jon(["1830,Hóll,Jón,30,J", "1840,Hóll,Jón,38,J", "1850,Hóll,Jón,46,J"])
  expect printed.count("could also be") == 1
  expect printed.contains("Census line 3 could also be person 2.")
  expect printed.contains("Census lines 2 and 4 put the birth in 1800 and in 1804, 4 years apart.")
}

test "a split is explained by ages, where it can be" {
  printed = report_on_jon(["1830,Hóll,Jón,30,J", "1830,Bakki,Jón,28,J", "1840,Bakki,Jón,36,J"])
  expect printed.contains("Person 1 isn't person 2. Census lines 2 and 4 put the birth")
}

test "a person may have no age" {
  printed = report_on_jon(["1830,Hóll,Jón,,J", "1830,Bakki,Jón,,J", "1850,Hóll,Jón,5,J"])
  expect printed.contains("Person 1, of unknown age:")
  expect printed.contains("person 2. Census lines 2 and 3 are both in the census of 1830.")
  expect printed.contains("person 3. Census lines 2 and 4 put the birth by 1830 and in 1845,")
}

test "cells can't control the terminal" {
  printed = report_on(["J,Jón\u{1b}[2J,,"], ["1830,\u{1b}[2J,Jón,30,J", "1850,Hóll,Jón,5,J"])
  expect printed.contains("2 people") and not printed.contains("\u{1b}")
}

test "different names are reported without a split" {
  printed = report_on_jon(["1830,Hóll,Jón Jónsson,30,J", "1840,Hóll,Jón Magnússon,40,J"])
  expect printed.contains("Found 0 likely fused entries")
  expect printed.contains("Census lines 2 and 3 have names that aren't listed as variants.")
  expect printed.contains("The name on census line 3 isn't listed as a variant of the register's.")
}

test "a patronymic that can't be checked is listed" {
  printed = report_on(["F,Örn,,", "C,Páll Arnarson,F,"], [])
  expect printed.contains("0 doubtful parents")
  expect printed.ends_with("(C, register line 3): list the genitive of the father's name, Örn.\n")
}

test "each reason to doubt a parent is explained" {
  printed =
    report_on(["J,Jón Jónsson,,P", "P,Páll,,J"], ["1850,Hóll,Jón,30,J", "1850,Hóll,Páll,25,P"])
  expect printed.contains(
    "The mother would have been born 5 years after the child:\n    census line 2"
  )
  expect printed.contains("The mother would have been 5 at the birth:\n    census line 3")
  expect printed.count("own ancestor") == 2 and printed.count("of the other sex") == 1
}

test "a fused entry's child goes to the grandfather, though he lived with the grandson too" {
  printed = report_on(
    ["J,Jón,,", "S,Sigurður Jónsson,J,"],
    [
      "1816,Hóll,Jón,40,J", "1816,Hóll,Sigurður,10,S", "1845,Hóll,Sigurður,39,S",
      "1845,Hóll,Jón,5,J",
    ],
  )
  expect printed.count("Probably the parent of Sigurður") == 1
  expect printed.contains("who shared a household.\n  Person 2, born about 1840:")
}

// Jón is two people, born in 1776 and in 1840. Returns the births of those who are shown as the
// parent of Páll.
fn shown_as_parent(census: List<Str>) -> List<Text> {
  both: List<Str> = ["1816,Á,Jón,40,J", "1870,Bakki,Jón,30,J"]
  report_on(["J,Jón,,", "P,Páll,J,"], both + census)
    .split_text("born about ")
    .filter(person => person.contains("Probably the parent"))
    .map(person => "{person.cut(':').0}")
}

test "a boy isn't shown as the parent of someone whose age is blank" {
  expect shown_as_parent(["1852,Hóll,Jón,12,J", "1852,Hóll,Páll,,P"]) == []
  expect shown_as_parent(["1853,Hóll,Jón,13,J", "1853,Hóll,Páll,,P"]) == ["1840"]
}

test "a child's blank age is taken from the child's other sightings" {
  together: List<Str> = ["1865,Hóll,Jón,25,J", "1865,Hóll,Páll,,P"]
  expect shown_as_parent(together + ["1820,Hóll,Páll,10,P"]) == []
  expect shown_as_parent(together + ["1880,Hóll,Páll,20,P"]) == ["1840"]
}

test "a person's blank age is taken from that person's other sightings" {
  expect shown_as_parent(["1860,Bakki,Jón,,J", "1860,Bakki,Páll,50,P"]) == []
  expect shown_as_parent(["1860,Bakki,Jón,,J", "1860,Bakki,Páll,1,P"]) == ["1840"]
}

test "in an entry that's its own father, a man who lives alone isn't shown as a parent" {
  register = ["J,Jón Jónsson,J,"]
  apart: List<Str> = ["1801,Á,Jón,60,J", "1816,Bakki,Jón,,J", "1835,Hóll,Jón,60,J"]
  expect not report_on(register, apart).contains("Probably the parent")
  expect report_on(register, apart + ["1801,Á,Jón,26,J"]).count("Probably the parent") == 1
}

test "a blank age is given as the birth that comes nearest, whichever sighting is first" {
  (early, late) = (samples.seen(2, 1703, none), samples.seen(3, 1901, none))
  expect describe_ages(early, late) == "put the birth by 1703 and in 1791 or later, 88 years apart"
  expect describe_ages(late, early) == "put the birth in 1791 or later and by 1703, 88 years apart"
}

test "a housemate is judged as ruled, and cited as written" {
  register = ["F,Jón,,", "G,Jón,,", "C,Páll,F,"]
  census = ["1850,Hóll,Páll,5,C", "1850,Hóll,Magnús,4,G"]
  (name, age) = ("name,G,1850,Hóll,Magnús", "age,G,1850,Hóll,4")
  expect not report_on(register, census, [each(name, age)]).contains("likelier")
  expect report_on(register, census, [name, age])
    .ends_with("census line 3  1850  Hóll  Magnús (slip)  age 4 (slip)\n")
}

test "a name ruling ends a doubt over that line's last name, but not over the register's" {
  (census, ruled) = (["1850,Hóll,Páll Sivertsen,5,C"], ["name,C,1850,Hóll,Páll Sivertsen"])
  expect report_on(["F,Jón,,", "C,Páll Jónsson,F,"], census, ruled)
    .ends_with("0 doubtful parents.\n")
  expect report_on(["F,Jón,,", "C,Páll Magnússon,F,"], census, ruled).contains("In the register")
}

test "confirming a parent settles just that child's link, in that role" {
  register = ["P,Magnús Jónsson,,", "A,Páll Jónsson,P,P", "B,Einar Jónsson,P,"]
  printed = report_on(register, [], ["father,A,,,P"])
  expect printed.contains("2 doubtful parents")
  expect printed.contains("(A, register line 3) has a doubtful mother")
  expect printed.contains("(B, register line 4) has a doubtful father")
}
