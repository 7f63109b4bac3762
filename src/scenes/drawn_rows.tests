// Draws the rows of one entry or one file, and checks a rule that has to hold for any of them.
import random
import server/scenarios { run_command, write_file }
import ../headers
import ../layouts
import ./runs { check, check_jon, files, refusal, ruled_files, with_example }

// The model below is written from the spec, and sees only the files and the printed report.
table Spelling | text: Str        | is_jonsson: Bool {
  icelandic    | "Jón Jónsson"    | true
  plain        | "JON JONSSON"    | true
  danish       | "Joen Joensen"   | true
  other        | "Jón Sigurðsson" | false
  other_danish | "Jon Sivertsen"  | false
}

type CensusYear = Int where 1840 <= it <= 1847
type BirthYear = Int where 1800 <= it <= 1807
type SmallTolerance = Int where 0 <= it <= 4
type Drawn { year: CensusYear, born: BirthYear, spelling: Spelling, has_moved: Bool }
type DrawnRows = List<Drawn> where it.size <= 8

fn Drawn.row(self) -> Text {
  "{@year},{if @has_moved { "Bakki" } else { "Hóll" }},{@spelling.text},{@year - @born},J\n"
}

// Returns the census lines that are cited under each "Person N, born …:".
fn printed_groups(printed: Str) -> List<List<Int>> {
  var groups = List<List<Int>>()
  for line in printed.lines() {
    if line.starts_with("  Person") and line.ends_with(":") { groups.push([]) }
    if line.strip_prefix("    census line ") is some(rest) {
      groups[groups.size - 1].push(rest.cut(' ').0.to_int() else panic("that's a line number"))
    }
  }

  groups
}

fn can_be_one_life(lines: [Int], rows: [Drawn], tolerance: Int) -> Bool {
  lines.all(one => lines.all(other => {
    (a, b) = (rows[one - 2], rows[other - 2])
    a.born - b.born <= tolerance
      and a.spelling.is_jonsson == b.spelling.is_jonsson
      and (one == other or a.year != b.year)
  }))
}

test "the printed groups follow the spec" (rows: DrawnRows, tolerance: SmallTolerance)
    with scenarios {
  with_example(() => {
    outcome = check_jon(rows.map(each => each.row()).join(""), "-t {tolerance}")
    groups = printed_groups(outcome.stdout)
    lines = List.filled_by(rows.size, at => at + 2)
    is_sound = can_be_one_life(lines, rows, tolerance) and rows.all(row => row.spelling.is_jonsson)
    expect outcome.exit_code == if is_sound { 0 } else { 1 }
    expect outcome.stderr == ""
    if rows.all(a => rows.all(b => a.born - b.born <= tolerance)) {
      expect groups.is_empty()
      return
    }

    expect groups.flat_map(group => group).sorted() == lines
    for at, group in groups {
      expect can_be_one_life(group, rows, tolerance)
      expect not groups[..at].any(other => can_be_one_life(group + other, rows, tolerance))
    }
  })
}

test "ruling on any possible slip of a drawn entry leaves nothing to report" with scenarios {
  with_example(() => {
    var rng = random.new(1), tried = 0
    for _ in 0..200 {
      var lines = List<(Text, Int)>()
      for _ in 0..3 + rng.below(2) {
        year = 1840 + rng.below(12)
        lines.push(("{year},Farm {rng.below(2)}", year - 1800 - rng.below(5)))
      }

      census = lines.map(((place, age)) => "{place},Jón,{age},J\n").join("")
      printed = check_jon(census).stdout
      for at, (place, age) in lines {
        if not printed.contains("Or the age on census line {at + 2} is a slip.") { continue }
        write_file("rulings", "{headers.rulings}\nage,J,{place},{age}\n")
        expect check_jon(census, "--rulings rulings").exit_code == 0
        tried += 1
      }
    }

    expect tried >= 30
  })
}

// The # in a message stands for the line of the file's first row.
table BadRow     | file: Str  | row: Str                   | message: Str {
  two_words      | "names"    | "Anna María,,"             | "the name must be one word"
  no_letter      | "names"    | "»,,Joen"                  | "the name has no letter in it (write out what a ditto mark stands for)"
  no_name        | "names"    | ",Jóns,"                   | "the name is blank"
  only_variant   | "names"    | ",,Joen"                   | "the name is blank"
  no_id          | "register" | ",Jón,,"                   | "the id is blank"
  only_id        | "register" | "X,,,"                     | "the name is blank"
  same_id        | "register" | "0,Jón Jónsson,,"          | `the id "0" is already used on line #`
  unknown_father | "register" | "X,Jón Jónsson,Y,"         | `the father "Y" isn't an id in the register`
  unknown_mother | "register" | "X,Jón Jónsson,0,Y"        | `the mother "Y" isn't an id in the register`
  short_year     | "census"   | "35,Hóll,Jón Jónsson,,"    | `the year "35" isn't a number from 1000 to 9999`
  only_entry     | "census"   | ",,,,0"                    | "the household is blank"
  unknown_entry  | "census"   | "1835,Hóll,Jón Jónsson,,Y" | `the entry "Y" isn't an id in the register`
  only_value     | "rulings"  | ",,,,30"                   | "the ruling is blank"
  unused_value   | "rulings"  | "twice,0,1830,Hóll,30"     | "a twice ruling takes no value"
}

// The # in a row stands for its position.
table Input | header: Str      | row: Str {
  names     | headers.names    | "Jón#,Jóns,Joen"
  register  | headers.register | "#,Jón Jónsson,,"
  census    | headers.census   | "183#,Hóll,Jón Jónsson,3#,0"
  rulings   | headers.rulings  | "age,0,183#,Hóll,3#"
}

test "a mistake in any file is cited by its line, however the file is laid out" (seed: u64)
    with scenarios {
  var rng = random.new(seed)
  with_example(() => {
    for bad_row in BadRow.all {
      var expected = ""
      for file in Input.all {
        var rows = List.filled_by(4, at => file.row.replace("#", "{at}"))
        bad_at = 1 + rng.below(rows.size)
        if file.name == bad_row.file { rows.insert(bad_at, bad_row.row) }
        written = layouts.lay_out(edit rng, file.header, rows)
        write_file("./{file.name}", written.text)
        if file.name == bad_row.file {
          expected = "{file.name}:{written.lines[bad_at]}: {bad_row.message.replace("#", "{written.lines[0]}")}"
        }
      }

      expect run_command(if bad_row.file == "rulings" { ruled_files } else { files })
        == refusal(expected)
    }
  })
}

// A few words, so that drawn rows often share a name or a variant, or list one another's name.
table Word | text: Str | capitals: Str | genitive: Str {
  bjorn    | "Björn"   | "BJÖRN"       | "Bjarnar"
  biorn    | "Biørn"   | "BIØRN"       | "Biarnar"
  orn      | "Örn"     | "ÖRN"         | "Arnar"
  hordur   | "Hörður"  | "HÖRÐUR"      | "Harðar"
}

type NameRow { name: Word, in_capitals: Bool, genitive_of: Word?, variant: Word? }
type NameRows = List<NameRow> where it.size <= 8

fn names_line(name: Str, rows: [NameRow]) -> Text {
  genitives = rows.filter_map(row => row.genitive_of).map(word => word.genitive)
  variants = rows.filter_map(row => row.variant).map(word => word.text)
  "{name},{genitives.join(" ")},{variants.join(" ")}"
}

test "the report is what it would be with one row for each name" (rows: NameRows) with scenarios {
  spread = rows.map(row => {
    names_line(if row.in_capitals { row.name.capitals } else { row.name.text }, [row])
  })

  joined = rows.group_by(row => row.name).map((name, its_rows) => names_line(name.text, its_rows))

  // Each word meets every other: as a first name, as a last name and as a father's name.
  var register = List<Text>(), census = List<Text>()
  for a in Word.all {
    register.push("{a.name},{a.text},,")
    for b in Word.all {
      id = "{a.name}-{b.name}"
      register.push("{id},{a.text},,")
      register.push("{id}-child,Jón {a.text}sen,{a.name},")
      census.push("1850,{id},{b.text},40,{id}")
      census.push("1850,{id},Jón {b.genitive}son,10,{id}-child")
    }
  }

  outcome = check(spread, register, census)
  expect outcome.stderr == ""
  expect outcome == check(joined, register, census)
}
