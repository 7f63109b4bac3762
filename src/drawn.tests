// Small farms that are drawn at random, and the files that a historian would write for them. Most
// rows are nearly right, so that the drawn farms fall on both sides of each rule.
import random { Rng }

// Örn isn't in the names file, and his genitive is irregular.
pub type Root = jon | sigurdur | bjorn | gudrun | orn

pub const names_file = """
  name,genitive,variants
  Jón,Jóns,Joen
  Björn,Bjarnar,
  Sigurður,Sigurðar,Sivert
  Guðrún,Guðrúnar,
  björn,,Biørn
  """

pub table First | text: Str  | root: Root {
  jon           | "Jón"      | :jon
  joen          | "JOEN"     | :jon
  sigurdur      | "Sigurður" | :sigurdur
  sivert        | "Sivert"   | :sigurdur
  bjorn         | "Björn"    | :bjorn
  biorn         | "Biørn"    | :bjorn
  gudrun        | "Guðrún"   | :gudrun
  orn           | "Örn"      | :orn
}

pub table Last  | text: Str        | root: Root? | is_daughter: Bool {
  nothing       | ""               | none        | false
  family        | " Thorarensen"   | none        | false
  jonsson       | " Jónsson"       | :jon        | false
  joensdatter   | " Joensdatter"   | :jon        | true
  sigurdarson   | " Sigurðarson"   | :sigurdur   | false
  sivertsen     | " Sivertsen"     | :sigurdur   | false
  bjarnardottir | " Bjarnardóttir" | :bjorn      | true
  biornsen      | " Biørnsen"      | :bjorn      | false
  gudrunarson   | " Guðrúnarson"   | :gudrun     | false
  arnarson      | " Arnarson"      | :orn        | false
}

pub table Home | text: Str | place: Int {
  holl         | "Hóll"    | 1
  capitals     | "HÓLL"    | 1
  bakki        | "Bakki"   | 2
}

pub data FullName { first: First, last: Last }

pub fn FullName.written(self) -> Text { "{@first.text}{@last.text}" }

// Entries are referred to by their positions in the register.
pub data Person { id: Size, line: Int, name: FullName, born: Int, father: Size?, mother: Size? }

pub data Seen { line: Int, year: Int, home: Home, name: FullName, age: Int?, entry: Size? }

pub data Sample { people: List<Person>, census: List<Seen>, tolerance: Int }

pub fn Sample.new(seed: u64) -> Sample {
  var rng = random.new(seed)
  count = 1 + rng.below(5)
  var people = List<Person>(), census = List<Seen>()
  for id in 0..count {
    people.push(Person {
      id,
      line: id + 2,
      name: draw_name(edit rng),
      born: draw_birth(edit rng),
      father: if rng.below(3) == 0 { none } else { rng.below(count) },
      mother: if rng.below(2) == 0 { none } else { rng.below(count) },
    })
  }

  for at in 0..rng.below(15) { census.push(draw_seen(edit rng, people, at + 2)) }
  Sample { people, census, tolerance: rng.below(4) }
}

fn pick<T: Plain>(edit rng: Rng, choices: [T]) -> T { choices[rng.below(choices.size)] }

fn draw_name(edit rng: Rng) -> FullName {
  FullName { first: pick(edit rng, First.all), last: pick(edit rng, Last.all) }
}

// These years are about 15, 50 and 80 apart, which are the limits of a parent's age.
fn draw_birth(edit rng: Rng) -> Int {
  pick(edit rng, [1750, 1780, 1817, 1830, 1830]) + rng.below(4)
}

fn draw_seen(edit rng: Rng, people: [Person], line: Int) -> Seen {
  person = pick(edit rng, people)
  other = draw_name(edit rng)
  name = FullName {
    first: if other.first.root == person.name.first.root or rng.below(8) == 0 {
      other.first
    } else {
      person.name.first
    },
    last: if other.last.root == person.name.last.root or rng.below(8) == 0 {
      other.last
    } else {
      person.name.last
    },
  }

  year = pick(edit rng, [1825, 1835, 1840, 1845, 1846])
  born = if rng.below(5) == 0 { draw_birth(edit rng) } else { person.born + rng.below(3) }
  Seen {
    line,
    year,
    home: pick(edit rng, Home.all),
    name,
    age: if born > year or rng.below(5) == 0 { none } else { year - born },
    entry: if rng.below(5) == 0 { none } else { person.id },
  }
}

pub fn Sample.register_file(self) -> Text {
  rows = @people.map(
    each => "E{each.id},{each.name.written()},{id_cell(each.father)},{id_cell(each.mother)}\n"
  )
  "id,name,father,mother\n{rows.join("")}"
}

pub fn Sample.census_file(self) -> Text {
  rows = @census.map(each => {
    age: Text = if each.age is some(years) { "{years}" } else { "" }
    "{each.year},{each.home.text},{each.name.written()},{age},{id_cell(each.entry)}\n"
  })

  "year,household,name,age,entry\n{rows.join("")}"
}

fn id_cell(id: Size?) -> Text {
  if id is some(number) { "E{number}" } else { "" }
}
