// Reads the historian's files. Each function fails with the first `sheet.Mistake` it finds.
import unicode
import ./dittos
import ./farm { Entry, Farm, Resident, Role }
import ./listings { Listing }
import ./names { Name, NameForms }
import ./rulings { Ruling, Subject }
import ./sheet { Mistake, Row }
import ./sightings { Age, Place, Sighting, Year }
import ./typed

pub fn read_name_forms(text: Str) -> NameForms {
  var rows = List<Listing>()
  sheet.each_row(text, ["name", "genitive", "variants"], row => {
    name = read_listed_name(row)
    variants = typed.words(row.cell("variants") else "")
    genitives = typed.words(row.cell("genitive") else "")
    rows.push(Listing(name, variants, genitives))
  })

  NameForms(rows)
}

fn read_listed_name(row: Row) -> Text {
  words = typed.words(row.filled_cell("name"))
  if dittos.may_stand_for_name(words) {
    fail row.mistake("the name has no letter in it (write out what a ditto mark stands for)")
  }

  // Otherwise "Anna María" would make Anna and María one name.
  [name] = words else fail row.mistake("the name must be one word")
  name
}

// Returns the entries by their ids. Every parent that they name is among them.
pub fn read_register(text: Str, forms: NameForms) -> Map<Text, Entry> {
  var entries = Map<Text, Entry>()
  sheet.each_row(text, ["id", "name", "father", "mother"], row => {
    id = row.filled_cell("id")
    if entries.get(id) is some(first) {
      fail row.mistake("the id \"{id}\" is already used on line {first.line}")
    }

    entries[id] = Entry {
      id,
      line: row.line(),
      name: read_name(row, forms),
      father: row.cell("father"),
      mother: row.cell("mother"),
    }
  })

  for _, entry in entries {
    for role in Role.all {
      if entry.parent_id(role) is some(id) and not entries.has(id) {
        fail Mistake { line: entry.line, message: unknown_id(role.name, id) }
      }
    }
  }

  entries
}

// Gives each census line to its household, and to its entry if it has one.
pub fn read_census(text: Str, take entries: Map<Text, Entry>, forms: NameForms) -> Farm {
  var farm = Farm { entries }
  sheet.each_row(text, ["year", "household", "name", "age", "entry"], row => {
    sighting = read_sighting(row, forms)
    entry_id = row.cell("entry")
    if entry_id is some(id) {
      edit entry = farm.entries.get(id) else fail row.mistake(unknown_id("entry", id))
      entry.sightings.push(sighting)
    }

    edit residents = farm.households.get_or_insert(sighting.place, [])
    residents.push(Resident { sighting, entry_id })
  })

  farm
}

// A ruling's ids needn't be in the register, since it then just matches nothing.
pub fn read_rulings(text: Str) -> List<Ruling> {
  var found = List<Ruling>()
  sheet.each_row(text, ["ruling", "entry", "year", "household", "value"], row => {
    subject = read_subject(row)
    found.push(Ruling { line: row.line(), entry_id: row.filled_cell("entry"), subject })
  })

  found
}

fn read_subject(row: Row) -> Subject {
  written = row.filled_cell("ruling")
  word = unicode.name_key(written)
  match word {
    "age" => :age(read_place(row), read_ruled_age(row))
    "name" => :name(read_place(row), typed.bare_words(row.filled_cell("value")))
    "twice" => {
      refuse_filled(row, word, ["value"])
      :twice(read_place(row))
    }
    else => {
      role = Role.from_name(word)
        else fail row.mistake("the ruling \"{written}\" isn't age, name, twice, father or mother")
      refuse_filled(row, word, ["year", "household"])
      :parent(role, row.filled_cell("value"))
    }
  }
}

fn refuse_filled(row: Row, word: Str, unused: [Str]) {
  for column in unused {
    if row.cell(column) is not none { fail row.mistake("a {word} ruling takes no {column}") }
  }
}

fn read_place(row: Row) -> Place { Place(read_year(row), read_household(row)) }

fn unknown_id(column: Str, id: Str) -> Text { "the {column} \"{id}\" isn't an id in the register" }

fn read_sighting(row: Row, forms: NameForms) -> Sighting {
  written_household = read_household(row)
  Sighting {
    line: row.line(),
    place: Place(read_year(row), written_household),
    written_household,
    name: read_name(row, forms),
    age: read_age(row),
    source: row.cell("source") else "",
  }
}

fn read_household(row: Row) -> Text {
  written = unicode.words(typed.visible(row.filled_cell("household"))).join(" ")
  if dittos.stands_for_household(written) {
    fail row.mistake("the household is a ditto mark (write out what it stands for)")
  }

  written
}

fn read_name(row: Row, forms: NameForms) -> Name {
  forms.read_name(row.cell("name") else "") else fail row.mistake("the name is blank")
}

fn read_year(row: Row) -> Year {
  cell = row.filled_cell("year")
  if cell.parse_digits(10) is some(number) and Year.of(number) is some(year) { return year }
  fail row.mistake("the year \"{cell}\" isn't a number from 1000 to 9999")
}

fn read_age(row: Row) -> Age? {
  cell = try row.cell("age")
  parse_age(cell) else fail row.mistake("{not_an_age(cell)} (leave it blank if it's unknown)")
}

fn read_ruled_age(row: Row) -> Age {
  cell = row.filled_cell("value")
  parse_age(cell) else fail row.mistake(not_an_age(cell))
}

fn parse_age(cell: Str) -> Age? { Age.of(try cell.parse_digits(10)) }

fn not_an_age(cell: Str) -> Text { "the age \"{cell}\" isn't a whole number from 0 to 150" }
