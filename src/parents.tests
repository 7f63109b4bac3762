import ./samples { criteria, farm_of, forms }

// Describes each doubt as the child's id, the role and the reasons with the lines that they cite.
fn doubts(register: [Str], census: [Str] = []) -> Text {
  farm = farm_of(register, census)
  found = links(farm).filter_map(link => link.doubt(farm, criteria()))
  found
    .map(doubt => {
      "{doubt.link.child.id}'s {doubt.link.role.name}: {doubt.reasons.map(label).join(", ")}"
    })
    .join("; ")
}

fn label(reason: Reason) -> Text {
  match reason {
    :patronymic_in_register => "patronymic"
    :patronymic_in_census(cited) => "patronymic {cited.map(seen => seen.line)}"
    :wrong_sex => "sex"
  }
}

const jon = "F,Jón Magnússon,,"
const gudrun = "M,Guðrún Magnúsdóttir,,"

test "a last name may come from either parent, in any listed form, or be a family name" {
  last = each("Jónsson", "Joensen", "Guðrúnarson", "Gudrunarson", "Briem", "Stephensen", "")
  expect doubts([jon, gudrun, "C,Páll {last},F,M"], ["1850,Hóll,Páll {last},20,C"]) == ""
}

test "a last name from neither parent puts the father in doubt" {
  expect doubts([jon, gudrun, "C,Páll {each("Sigurðsson", "Bjarnason")},F,{each("M", "")}"])
    == "C's father: patronymic"
}

test "a last name isn't held against a mother" {
  expect doubts([gudrun, "C,Páll Jónsson,,M"]) == ""
}

test "each sighting's last name is checked" {
  census = ["1840,Hóll,Páll Jónsson,20,C", "1850,Hóll,Páll Sivertsen,30,C"]
  expect doubts([jon, "C,Páll Jónsson,F,"], census) == "C's father: patronymic [3]"
}

test "parents in each other's columns are noticed" {
  expect doubts([jon, gudrun, "C,Páll Jónsson,M,F"]) == "C's father: sex; C's mother: sex"
}

test "an irregular name that isn't listed is left unchecked, and not doubted" {
  register = ["F,Örn,,", "C,Páll Arnarson,F,"]
  farm = farm_of(register, [])
  expect doubts(register) == "" and links(farm)[0].needs_genitive(farm, forms())
}

test "an unlisted father is still checked where the name forms aren't needed" {
  farm = farm_of(["F,Helgi,,", "C,Páll Helgason,F,"], [])
  expect not links(farm)[0].needs_genitive(farm, forms())
  expect doubts(["F,Örn,,", "C,Páll Jónsson,F,"]) == "C's father: patronymic"
}
