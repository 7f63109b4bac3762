import ./samples { criteria, farm_of, forms }

// Describes each doubt as the child's id, the role and the reasons with the lines that they cite.
fn doubts(register: [Str], census: [Str] = []) -> Text {
  farm = farm_of(register, census)
  found = links(farm).filter_map(link => link.doubt(farm, Loops(farm), criteria()))
  found
    .map(doubt => {
      "{doubt.link.child.id}'s {doubt.link.role.name}: {doubt.reasons.map(label).join(", ")}"
    })
    .join("; ")
}

fn label(reason: Reason) -> Text {
  match reason {
    :patronymic_in_register => "patronymic"
    :patronymic_in_census(cited) => "patronymic {cited.map(seen => seen.line)}"
    :wrong_sex => "sex"
    :age(gap) => "aged {gap.years} {[gap.child.line, gap.parent.line]}"
    :seen_too_early(cited) => "early {[cited.child.line, cited.parent.line]}"
    :own_ancestor => "loop"
    :household(found) => "household {[found.child.line, found.adult.sighting.line]}"
  }
}

const jon = "F,Jón Magnússon,,"
const gudrun = "M,Guðrún Magnúsdóttir,,"

test "a last name may come from either parent, in any listed form, or be a family name" {
  last = each("Jónsson", "Joensen", "Guðrúnarson", "Gudrunarson", "Briem", "Stephensen", "")
  expect doubts([jon, gudrun, "C,Páll {last},F,M"], ["1850,Hóll,Páll {last},20,C"]) == ""
}

test "a last name from neither parent puts the father in doubt" {
  expect doubts([jon, gudrun, "C,Páll {each("Sigurðsson", "Bjarnason")},F,{each("M", "")}"])
    == "C's father: patronymic"
}

test "a last name isn't held against a mother" {
  expect doubts([gudrun, "C,Páll Jónsson,,M"]) == ""
}

test "each sighting's last name is checked" {
  census = ["1840,Hóll,Páll Jónsson,20,C", "1850,Hóll,Páll Sivertsen,30,C"]
  expect doubts([jon, "C,Páll Jónsson,F,"], census) == "C's father: patronymic [3]"
}

test "parents in each other's columns are noticed" {
  expect doubts([jon, gudrun, "C,Páll Jónsson,M,F"]) == "C's father: sex; C's mother: sex"
}

test "an irregular name that isn't listed is left unchecked, and not doubted" {
  register = ["F,Örn,,", "C,Páll Arnarson,F,"]
  farm = farm_of(register, [])
  expect doubts(register) == "" and links(farm)[0].needs_genitive(farm, forms())
}

test "an unlisted father is still checked where the name forms aren't needed" {
  farm = farm_of(["F,Helgi,,", "C,Páll Helgason,F,"], [])
  expect not links(farm)[0].needs_genitive(farm, forms())
  expect doubts(["F,Örn,,", "C,Páll Jónsson,F,"]) == "C's father: patronymic"
}

// The child is born in 1850, when both parents are `age`.
fn doubts_at(age: Int) -> Text {
  census = ["1850,Hóll,Páll,0,C", "1850,Hóll,Jón,{age},F", "1850,Hóll,Guðrún,{age},M"]
  doubts([jon, gudrun, "C,Páll,F,M"], census)
}

test "a parent's age is doubted only beyond the tolerance" {
  expect doubts_at(each(13, 30, 52)) == ""
  expect doubts_at(12) == "C's father: aged 12 [2, 3]; C's mother: aged 12 [2, 4]"
  expect doubts_at(53) == "C's mother: aged 53 [2, 4]"
  expect doubts_at(82) == "C's mother: aged 82 [2, 4]"
  expect doubts_at(83).starts_with("C's father: aged 83")
}

test "one likely age is enough, and otherwise the nearest miss is cited" {
  register = [jon, "C,Páll,F,"]
  census: List<Str> = [
    "1850,Hóll,Páll,0,C", "1850,Hóll,Jón,5,F", "1860,Hóll,Jón,20,F", "1870,Hóll,Jón,,F",
  ]
  expect doubts(register, census) == "C's father: aged 10 [2, 4]"
  expect doubts(register, census + ["1880,Hóll,Jón,60,F"]) == ""
}

test "a parent is too young for a child with no age only beyond the tolerance, and never too old" {
  register = [jon, "C,Páll,F,"]
  expect doubts(register, ["1850,Á,Páll,,C", "1850,Hóll,Jón,{each("13", "150", "")},F"]) == ""
  expect doubts(register, ["1850,Á,Páll,,C", "1850,Hóll,Jón,12,F"]) == "C's father: early [2, 3]"
}

// The child is born in 1850, and both parents are seen with no age in `year`.
fn doubts_if_seen_in(year: Int) -> Text {
  census = ["1850,Hóll,Páll,0,C", "{year},Á,Jón,,F", "{year},Á,Guðrún,,M"]
  doubts([jon, gudrun, "C,Páll,F,M"], census)
}

test "a parent with no age is too old only beyond the tolerance, and never too young" {
  expect doubts_if_seen_in(each(1798, 1850, 9999)) == ""
  expect doubts_if_seen_in(each(1797, 1768)) == "C's mother: early [2, 4]"
  expect doubts_if_seen_in(1767) == "C's father: early [2, 3]; C's mother: early [2, 4]"
}

test "the earliest census and the nearest miss are cited, and the first in the file on a tie" {
  register = [jon, "C,Páll,F,"]
  child: List<Str> = ["1840,Á,Páll,,C", "1835,Á,Páll,,C", "1835,Nes,Páll,,C"]
  father: List<Str> = [
    "1801,Hóll,Jón,,F", "1860,Hóll,Jón,10,F", "1880,Hóll,Jón,35,F", "1870,Hóll,Jón,25,F",
  ]
  expect doubts(register, child + father) == "C's father: early [3, 7]"
  expect doubts(register, child + father + ["1890,Hóll,Jón,68,F"]) == ""
}

test "only the links on a loop of ancestors are doubted" {
  register = ["J,Jón Sigurðsson,S,", "S,Sigurður Jónsson,J,", "C,Páll Jónsson,J,"]
  expect doubts(register) == "J's father: loop; S's father: loop"
  expect doubts(["J,Jón Jónsson,J,"]) == "J's father: loop"
}

// Páll is recorded as the son of F, who lives at Bakki.
fn doubts_at_holl(rows: List<Str>) -> Text {
  doubts([jon, "C,Páll,F,"], rows + ["1850,Bakki,Jón,40,F"])
}

test "a child who lives with the parent's namesake may be the namesake's" {
  expect doubts_at_holl(["1850,Hóll,Páll,14,C", "1850,Hóll,Joen,45,"])
    == "C's father: household [2, 3]"
  expect doubts([gudrun, "C,Páll,,M"], ["1850,Hóll,Páll,4,C", "1850,Hóll,Gudrun,30,"])
    == "C's mother: household [2, 3]"
}

test "the household may hold the man that a stray patronymic comes from" {
  expect doubts_at_holl(["1850,Hóll,Páll Sigurðsson,4,C", "1850,Hóll,Sivert,45,"])
    == "C's father: patronymic [2], household [2, 3]"
}

test "a foster child, a farmhand and a namesake of the wrong age or year raise no doubt" {
  expect doubts_at_holl(["1850,Hóll,Páll Jónsson,4,C", "1850,Hóll,Magnús,45,"]) == ""
  expect doubts_at_holl(["1850,Hóll,Páll,15,C", "1850,Hóll,Jón,45,"]) == ""
  expect doubts_at_holl(["1850,Hóll,Páll,4,C", "1850,Hóll,Jón,9,", "1845,Hóll,Jón,45,"]) == ""
}

test "a child who was once seen with the parent raises no doubt" {
  expect doubts_at_holl(["1855,Hóll,Páll,9,C", "1855,Hóll,Jón,45,", "1850,Bakki,Páll,4,C"]) == ""
}

test "the woman that a child is named for isn't offered as the father" {
  expect doubts_at_holl(["1850,Hóll,Páll Guðrúnarson,4,C", "1850,Hóll,Guðrún Jónsdóttir,30,"])
    == "C's father: patronymic [2]"
}

test "a namesake's blank age fits, unless the namesake's other sightings rule it out" {
  register = [jon, "C,Páll,F,", "B,Jón,,"]
  census: List<Str> = ["1850,Hóll,Páll,4,C", "1850,Hóll,Jón,,B"]
  expect doubts(register, census) == "C's father: household [2, 3]"
  expect doubts(register, census + ["1855,Hóll,Jón,45,B"]) == "C's father: household [2, 3]"
  expect doubts(register, census + ["1855,Hóll,Jón,6,B"]) == ""
}

test "a child's blank age is under 15 if the child's other sightings say so" {
  together: List<Str> = ["1850,Hóll,Páll,,C", "1850,Hóll,Jón,45,"]
  expect doubts_at_holl(together + ["1855,Á,Páll,{each(3, 9, 19)},C"])
    == "C's father: household [2, 3]"
  expect doubts_at_holl(together + ["1855,Á,Páll,{each("2", "20", "")},C"]) == ""
}

test "a word after the patronymic doesn't put a real parent in doubt" {
  word = each("Sivertsen", "cand.", "niðurs.")
  expect doubts([jon, "C,Páll Jónsson {word},F,"]) == ""
  expect doubts(["M,Guðrún Jónsdóttir {word},,", "C,Páll,,M"]) == ""
}
