// Small farms that are drawn at random, and the files that a historian would write for them. Most
// rows are nearly right, so that the drawn farms fall on both sides of each rule.
import random { Rng }
import ./headers
import ./layouts { lay_out, pick }

// Örn isn't in the names file, and his genitive is irregular. Björn and Björnar share the regular
// genitive Björnar, and no other.
pub type Root = jon | sigurdur | bjorn | bjornar | gudrun | orn

const name_rows: List<Text> = [
  "Jón,Jóns,Joen", "Björn,Bjarnar,", "Sigurður,Sigurðar,Sivert", "Guðrún,Guðrúnar,", "björn,,Biørn",
  "Björnar,Björnars,",
]

// The spellings that those rows list for a name.
pub table spellings_of(root: Root) -> Str {
  :jon      => "jón joen"
  :sigurdur => "sigurður sivert"
  :bjorn    => "björn biørn"
  :bjornar  => "björnar"
  :gudrun   => "guðrún"
  :orn      => ""
}

pub table First | text: Str  | root: Root {
  jon           | "Jón"      | :jon
  joen          | "JOEN"     | :jon
  sigurdur      | "Sigurður" | :sigurdur
  sivert        | "Sivert"   | :sigurdur
  bjorn         | "Björn"    | :bjorn
  biorn         | "Biørn"    | :bjorn
  bjornar       | "Björnar"  | :bjornar
  gudrun        | "Guðrún"   | :gudrun
  orn           | "Örn"      | :orn
}

// `root` is the listed name that the middle name spells in full.
pub table Middle | text: Str      | letters: Str | root: Root? {
  nothing        | ""             | ""           | none
  illegible      | " ?"           | ""           | none
  sigurdur       | " Sigurður"    | "sigurður"   | :sigurdur
  marked         | " [SIGURÐUR?]" | "sigurður"   | :sigurdur
  sivert         | " Sivert"      | "sivert"     | :sigurdur
  sigridur       | " Sigríður"    | "sigríður"   | none
  short          | " Sig."        | "sig"        | none
  initial        | " S."          | "s"          | none
  jon            | " Jón"         | "jón"        | :jon
  unaccented     | " Jo."         | "jo"         | none
}

pub table Last  | text: Str        | root: Root? | is_daughter: Bool {
  nothing       | ""               | none        | false
  family        | " Thorarensen"   | none        | false
  jonsson       | " Jónsson"       | :jon        | false
  joensdatter   | " Joensdatter"   | :jon        | true
  sigurdarson   | " Sigurðarson"   | :sigurdur   | false
  sivertsen     | " Sivertsen"     | :sigurdur   | false
  bjarnardottir | " Bjarnardóttir" | :bjorn      | true
  biornsen      | " Biørnsen"      | :bjorn      | false
  gudrunarson   | " Guðrúnarson"   | :gudrun     | false
  arnarson      | " Arnarson"      | :orn        | false
  bernhard      | " Bernhard"      | none        | false
  sigurdsd      | " Sigurðsd"      | :sigurdur   | true
  jonsdottur    | " Jónsdóttur"    | :jon        | true
  bjarnar_son   | " Bjarnar son"   | :bjorn      | false
  arnar_d       | " Arnar d"       | :orn        | true
}

pub table Home | text: Str | place: Int {
  holl         | "Hóll"    | 1
  capitals     | "HÓLL"    | 1
  bakki        | "Bakki"   | 2
}

// `words` are what a name ruling has to match.
pub table Title | text: Str     | words: Str {
  nothing       | ""            | ""
  sera          | "séra "       | "séra"
  short         | "Sr. "        | "sr"
  capitals      | "SR "         | "sr"
  madam         | "Mad. "       | "mad"
  two           | "[Hr.] Síra " | "hr síra"
}

pub data FullName { title: Title = :nothing, first: First, middle: Middle = :nothing, last: Last }

pub fn FullName.written(self) -> Text { "{@title.text}{@first.text}{@middle.text}{@last.text}" }

// Entries are referred to by their positions in the register.
pub data Person {
  id: Size,
  line: Int = 0,
  name: FullName,
  born: Int,
  father: Size?,
  mother: Size?,
  confirmed: List<Word> = [],
}

pub data Seen {
  line: Int = 0,
  year: Int,
  home: Home,
  name: FullName,
  age: Int?,
  entry: Size?,

  // The model fills these in from the rulings, as it does a person's `confirmed`.
  slipped_age: Int? = none,
  slipped_name: FullName? = none,
  is_twice: Bool = false,
}

pub type Word = age | name | twice | father | mother

// Only the parts that the word uses are written in the file.
pub data Ruled { line: Int = 0, word: Word, entry: Size, about: Seen, parent: Size }

pub data Sample {
  people: List<Person>,
  census: List<Seen>,
  tolerance: Int,
  names_file: Text,
  register_file: Text,
  census_file: Text,
  rulings: List<Ruled>? = none,
  rulings_file: Text = "",
}

// A seed gives the same farm with middle names or titles as without.
pub fn Sample.new(seed: u64, has_middle_names: Bool = false, has_titles: Bool = false) -> Sample {
  var rng = random.new(seed)
  count = 1 + rng.below(5)
  var people = List<Person>(), census = List<Seen>()
  for id in 0..count {
    people.push(Person {
      id,
      name: draw_name(edit rng),
      born: draw_birth(edit rng),
      father: if rng.below(3) == 0 { none } else { rng.below(count) },
      mother: if rng.below(2) == 0 { none } else { rng.below(count) },
    })
  }

  for _ in 0..rng.below(15) { census.push(draw_seen(edit rng, people)) }
  if has_middle_names { draw_middle_names(seed, edit people, edit census) }
  if has_titles { draw_titles(seed, edit people, edit census) }

  register = lay_out(edit rng, headers.register, people.map(register_row))
  for at, line in register.lines { people[at].line = line }
  censuses = lay_out(edit rng, headers.census, census.map(census_row))
  for at, line in censuses.lines { census[at].line = line }

  Sample {
    people,
    census,
    tolerance: rng.below(4),
    names_file: lay_out(edit rng, headers.names, name_rows).text,
    register_file: register.text,
    census_file: censuses.text,
  }
}

fn draw_middle_names(seed: u64, edit people: List<Person>, edit census: List<Seen>) {
  var rng = random.new(seed +% 1)
  for edit person in people { person.name.middle = pick(edit rng, Middle.all) }
  for edit seen in census { seen.name.middle = pick(edit rng, Middle.all) }
}

fn draw_titles(seed: u64, edit people: List<Person>, edit census: List<Seen>) {
  var rng = random.new(seed +% 2)
  for edit person in people { person.name.title = pick(edit rng, Title.all) }
  for edit seen in census { seen.name.title = pick(edit rng, Title.all) }
}

// Adds rulings, most of which are about a real line or parent, or miss it by one cell.
pub fn Sample.with_rulings(self, seed: u64) -> Sample {
  var rng = random.new(~seed), rulings = List<Ruled>()
  for _ in 0..rng.below(10) { rulings.push(draw_ruling(edit rng, self)) }

  file = lay_out(edit rng, headers.rulings, rulings.map(ruling_row))
  for at, line in file.lines { rulings[at].line = line }
  Sample { ..self, rulings, rulings_file: file.text }
}

fn draw_ruling(edit rng: Rng, farm: Sample) -> Ruled {
  other = draw_seen(edit rng, farm.people)
  var about = if farm.census.is_empty() { other } else { pick(edit rng, farm.census) }
  child = farm.people[about.entry else 0]
  var entry = child.id
  match rng.below(12) {
    0 => about.year = other.year
    1 => about.home = other.home
    2 => about.name = other.name
    3 => about.age = other.age
    4 => entry = rng.below(farm.people.size + 1)
    else => {}
  }

  if about.age is none { about.age = 0 }
  parent = pick(edit rng, [child.father, child.mother]) else rng.below(farm.people.size + 1)
  Ruled { word: pick(edit rng, Word.all), entry, about, parent }
}

fn ruling_row(ruling: Ruled) -> Text {
  about = ruling.about
  place = "{about.year},{about.home.text}"
  cells = match ruling.word {
    :age => "{place},{about.age else panic("a drawn ruling has an age")}"
    :name => "{place},[{about.name.written().upper_ascii()}?]"
    :twice => "{place},"
    :father | :mother => ",,E{ruling.parent}"
  }

  "{ruling.word.name},E{ruling.entry},{cells}"
}

fn draw_name(edit rng: Rng) -> FullName {
  FullName { first: pick(edit rng, First.all), last: pick(edit rng, Last.all) }
}

// These years are about 15, 50 and 80 apart, which are the limits of a parent's age.
fn draw_birth(edit rng: Rng) -> Int {
  pick(edit rng, [1750, 1780, 1817, 1830, 1830]) + rng.below(4)
}

// The rarer years are about 110 from another census or a birth, or 50 or 80 before a birth.
fn draw_year(edit rng: Rng) -> Int {
  if rng.below(8) == 0 { return pick(edit rng, [1713, 1750, 1780, 1863, 1893]) }
  pick(edit rng, [1825, 1835, 1840, 1845, 1846])
}

fn draw_seen(edit rng: Rng, people: [Person]) -> Seen {
  person = pick(edit rng, people)
  other = draw_name(edit rng)
  name = FullName {
    first: if other.first.root == person.name.first.root or rng.below(8) == 0 {
      other.first
    } else {
      person.name.first
    },
    last: if other.last.root == person.name.last.root or rng.below(8) == 0 {
      other.last
    } else {
      person.name.last
    },
  }

  year = draw_year(edit rng)
  born = if rng.below(5) == 0 { draw_birth(edit rng) } else { person.born + rng.below(3) }
  Seen {
    year,
    home: pick(edit rng, Home.all),
    name,
    age: if born > year or rng.below(5) == 0 { none } else { year - born },
    entry: if rng.below(5) == 0 { none } else { person.id },
  }
}

fn register_row(person: Person) -> Text {
  "E{person.id},{person.name.written()},{id_cell(person.father)},{id_cell(person.mother)}"
}

fn census_row(seen: Seen) -> Text {
  age: Text = if seen.age is some(years) { "{years}" } else { "" }
  "{seen.year},{seen.home.text},{seen.name.written()},{age},{id_cell(seen.entry)}"
}

fn id_cell(id: Size?) -> Text {
  if id is some(number) { "E{number}" } else { "" }
}
