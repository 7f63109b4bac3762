// Values that the tests of several modules share.
import ./names { Name, NameForms }

pub fn forms() -> NameForms {
  var listed = NameForms()
  listed.add(["Jón", "Jon", "Joen"], ["Jóns"])
  listed.add(["Sigurður", "Sivert"], ["Sigurðar", "Sigurðs"])
  listed.add(["Magnús"], ["Magnúsar"])
  listed.add(["Guðrún", "Gudrun"], ["Guðrúnar"])
  listed
}

pub fn name(written: Str) -> Name {
  forms().read_name(written) else panic("the name isn't blank")
}
