import random
import ./headers
import ./samples { forms, name }

fn census(text: Str) -> Farm {
  read_census(text, read_register("{headers.register}\nJ,Jón Jónsson,,\n", forms()), forms())
}

fn sightings_of_jon(text: Str) -> List<Sighting> { census(text).entries["J"].sightings }

test "variants and genitives may be separated in any of the usual ways" {
  gap = each(" ", ", ", ";", "/", " | ")
  listed = read_name_forms("{headers.names}\nBjörn,\"Björns{gap}Bjarnar\",\"Biörn{gap}Bjørn\"\n")
  expect listed.agree(name("Biörn Björnsson"), name("Bjørn Bjarnarson"))
}

test "a listed name is one word" {
  expect read_name_forms("{headers.names}\nAnna María,,\n") fails Mistake {
    line: 2,
    message: "the name must be one word",
  }
}

fn chars_that_are(property: Str) -> List<Char> {
  ranges = unicode.property_ranges(property) else panic("that's a property")
  var found = List<Char>()
  for range in ranges.chunks(2) {
    for code in range[0]..=range[1] {
      found.push(Char.of(u32(code)) else panic("that's a character"))
    }
  }

  found
}

// Returns the line at which a names file is refused, if two of its rows have this name.
fn line_refused(cell: Str) -> Size? {
  quoted = "\"{cell.replace(`"`, `""`)}\""
  rows = "Jón,Jóns,\n{quoted},,Joen\nSigurður,,\n{quoted},,Sivert\n"
  _ = read_name_forms("{headers.names}\n{rows}") catch mistake { return mistake.line }
  none
}

// Unicode files some marks under the letters, as Lm. One is U+02BA, which looks like a quote mark.
test "no mark of any kind, or run of marks, is a name in the names file" {
  marks = chars_that_are(each("P", "S", "N", "M", "Lm", "Cf", "Default_Ignorable_Code_Point"))
  shape = each("#", "##", "-#-", "— # —")
  expect marks.filter(mark => line_refused(shape.replace("#", "{mark}")) != 3) == []
}

test "any letter is a name there, even with marks around it" {
  letters = chars_that_are(each("Lu", "Ll"))
  shape = each("#", "[#.?]")
  expect letters.filter(letter => line_refused(shape.replace("#", "{letter}")) is not none) == []
}

test "a parent may come later in the register, but has to be there" {
  entries = read_register("{headers.register}\n1,Jón,2,\n2,Magnús,,\n", forms())
  expect entries["1"].father == "2" and entries["1"].mother is none
  expect read_register("{headers.register}\n1,Jón,,3\n2,Magnús,,\n", forms()) fails Mistake {
    line: 2,
    message: `the mother "3" isn't an id in the register`,
  }
}

test "an id can't be used twice" {
  expect read_register("{headers.register}\n1,Jón,,\n1,Magnús,,\n", forms()) fails Mistake {
    line: 3,
    message: `the id "1" is already used on line 2`,
  }
}

test "a spreadsheet's file is read, with its columns in any order" {
  text =
    "\u{feff}Entry;Age;Status; Name ;Household;Year;Source\r\nJ; 30 ;bóndi;Jón;Hóll;1835;p. 4\r\n"
  expect sightings_of_jon(text.replace(";", each(";", "\t", ","))) == [
    Sighting {
      line: 2,
      place: Place { year: 1835, household: "hóll" },
      written_household: "Hóll",
      name: name("Jón"),
      age: 30,
      source: "p. 4",
    },
  ]
}

test "lines are counted as an editor counts them" {
  text = "{headers.census}\n\n1835,Hóll,\"Jón\nJónsson\",30,J\n,,,,\n1845,Hóll,Jón,,J\n"
  expect sightings_of_jon(text).map(each => each.line) == [3, 6]
}

test "a row with nothing in it is passed over, whatever its length and wherever it is" {
  blank = each(" ", ",", " , ", ",,,,,,,", "\u{a0}")
  text = "{blank}\n{headers.census}\n{blank}\n1835,Hóll,Jón,30,J\n{blank}"
  expect sightings_of_jon(text.replace(",", each(",", ";", "\t"))).map(each => each.line) == [4]
}

test "commas in an ignored column don't hide the separator" {
  text = "year;household;name;age;entry;a, b, c, d, e, f, g\n1835;Hóll;Jón;30;J;a, b\n"
  expect sightings_of_jon(text).size == 1
}

test "a row of the wrong length, or a column that's named twice, is refused" {
  expect census("{headers.census}\n\n1835,Hóll,Jón,30{each("", ",J,", ",J,x")}\n") fails Mistake {
    line: 3,
    message: "a row has a different number of cells than the header",
  }

  expect census("\n{each("age", " AGE")},{headers.census}\n") fails Mistake {
    line: 2,
    message: "two columns have the same name",
  }

  expect sightings_of_jon(",,{headers.census}\n,,1835,Hóll,Jón,30,J\n").size == 1
}

test "ditto marks can't swallow a row, in any column" {
  var cells: List<Str> = ["1835", "Hóll", "Jón", "30", "J", "p. 4"]
  cells[each(0..6)] = "\""
  dittoed = cells.join(",")
  between = each("", "1835,Hóll,Páll,9,,\n")
  text = "{headers.census},source\n\n{dittoed}\n{between}{dittoed}\n"
  expect census(text.replace(",", each(",", ";")).replace("\n", each("\n", "\r\n"))) fails Mistake {
    line: 3,
    message: `a lone " joins this row to a later one (write out what a ditto mark stands for), or a note is too long (put a note on one line)`,
  }
}

test "a ditto mark with a space after it can't swallow a row" {
  text = "{headers.census},source\n1830,Hóll,Jón,30,J,\" \n1840,Hóll,Jón,4,J,\"\n"
  expect census(text) fails Mistake { line: 2, .. }
}

test "a quote mark in the header can't swallow the first row" {
  text = "{headers.census},\"source\n1830,Hóll,Jón,30,J,\"\n"
  expect census(text) fails Mistake { line: 1, .. }
}

test "ditto marks in neighboring columns can't swallow a row" {
  text = "{headers.names},book,page,hand\nJón,,,A,\",B\nPáll,,,\",\",\"\n"
  expect read_name_forms(text) fails Mistake { line: 2, .. }
}

test "two ditto marks with a tab between them are a blank row only above the header" {
  expect lines_read("x\ty\n\"\t\"\n") is none
  expect lines_read("\"\t\"\nx\ty\n1\t2\n") == [3]
}

const typed_quotes: List<Text> = [`"`, `" `, ` "`, `" Jónsson`, `Páll "`, `"-`, `-"`, `-"-`, `"Á"`]

test "whatever quotes are typed in two rows, every row is read or the file is refused" {
  (first, second) = (each(typed_quotes), each(typed_quotes))
  column = each(0..3)
  gap = each(",", ", ", ";", "\t")
  between = each([""], ["", "c,c,c"])
  rows = [("a,a,a", first), ("b,b,b", second)].map(((row, typed)) => {
    var cells = row.split(',').map(cell => "{cell}")
    cells[column] = typed
    cells.join(",")
  })

  lines = ["x,y,z", rows[0]] + between + [rows[1]]
  var count = 0
  sheet.each_row(lines.join("\n").replace(",", gap), ["x", "y", "z"], _ => { count += 1 }) catch _ {
    return
  }

  expect count == lines.count(line => not line.is_empty()) - 1
}

// Returns the lines that the rows were read from, or none if the file was refused.
fn lines_read(text: Str) -> List<Size>? {
  var lines = List<Size>()
  sheet.each_row(text, ["x", "y"], row => { lines.push(row.line()) }) catch _ { return none }
  lines
}

test "wherever quotes are typed, and however rows end, no row is lost" {
  var rng = random.new(0), files_read = 0
  marks = [`"`, `"`, `"#`, `#"`, `"#"`]
  for _ in 0..100_000 {
    separator = [",", ";", "\t"][rng.below(3)]
    (width, row_count) = (2 + rng.below(4), 1 + rng.below(3))
    var rows: List<List<Text>> = [["x", "y", "a", "b", "c"][..width].map(cell => "{cell}")]
    for _ in 0..row_count {
      rows.push(List.filled_by(width, _ => ["p", " p", "p. 4"][rng.below(3)]))
    }

    for _ in 0..2 * (1 + rng.below(3)) {
      edit cell = rows[rng.below(rows.size)][rng.below(width)]
      if not cell.has('"') { cell = marks[rng.below(marks.size)].replace("#", cell) }
    }

    text = rows.map(row => row.join(separator) + ["\n", "\n", "\r\n", "\r"][rng.below(4)]).join("")
    lines = lines_read(text) else continue
    expect (text, lines) == (text, List.filled_by(row_count, at => at + 2))
    files_read += 1
  }

  expect files_read > 100
}

test "a note is refused just if it has a line break and a whole row's separators" {
  (separator, line_break) = (each(",", ";", "\t"), each("\n", "\r", "\r\n", " "))
  (count, filler) = (each(0..5), each("", "a", " a"))
  note = line_break + "{separator}{filler}".repeat(count)
  is_refused = line_break != " " and count >= 3
  lines = ["x,y,z,note", "a,b,c,\"#\""].map(line => line.replace(",", separator).replace("#", note))
  expect lines_read(lines.join("\n")) == if is_refused { none } else { some([2]) }
}

test "the limit is for each note, and not for a row's notes together" {
  notes = each("\"a, b,\nc\",\"d, e, f, g, h\"", "\"a, b,\nc\",\"d,\ne, f\"")
  expect lines_read("x,y,note,source\n1,2,{notes}\n") == [2]
}

test "a header may have a cell of two lines, even in its very middle" {
  expect lines_read("x,a,\"b\nc\",y,d\n1,2,3,4,5\n") == [3]
}

test "a note of two lines, or a ditto mark that a spreadsheet saved, is read as it is" {
  source = each("a, b, c, d, e\nf", "\na, b, c, d, e", "\"")
  text = "source,{headers.census}\n\"{source.replace("\"", "\"\"")}\",1835,Hóll,Jón,30,J\n"
  expect sightings_of_jon(text).map(each => each.source) == [source.trim()]
}

test "a ditto mark that a spreadsheet saved isn't a household" {
  expect census("{headers.census}\n1850,Hóll,Anna,45,\n1850,\"\"\"\",Jón,4,J\n") fails Mistake {
    line: 3,
    message: "the household is a ditto mark (write out what it stands for)",
  }
}

test "a household with a quote in it is refused just if it has no letter or digit" {
  mark = each(chars_that_are("Quotation_Mark").map(quote => "{quote}") + ["''", "\u{3003}"])
  around = each("", "-", "— ")
  label = each("", "Á", "7")
  cell = "{around}{mark}{label}{around}".replace(`"`, `""`)
  text = "{headers.census}\n1850,\"{cell}\",Jón,4,J\n"
  if label.is_empty() {
    expect census(text) fails Mistake { line: 2, .. }
  } else {
    expect sightings_of_jon(text).size == 1
  }
}

test "a household has those of one census, whether or not they're in the register" {
  farm =
    census("{headers.census}\n1835,Hóll 1,Jón,30,J\n1835,HÓLL  1,Páll,9,\n1845,Hóll 1,Jón,40,J\n")
  expect farm.households.values().map(residents => residents.size) == [2, 1]
  expect farm.census_line_count() == 3
}

table BadRow    | text: Str              | message: Str {
  short_year    | "35,Hóll,Jón,30,J"     | `the year "35" isn't a number from 1000 to 9999`
  no_year       | ",Hóll,Jón,30,J"       | "the year is blank"
  no_household  | "1835, ,Jón,30,J"      | "the household is blank"
  no_name       | "1835,Hóll,,30,J"      | "the name is blank"
  unknown_entry | "1835,Hóll,Jón,30,j"   | `the entry "j" isn't an id in the register`
  open_quote    | "1835,\"Hóll,Jón,30,J" | "a quote isn't closed"
}

test "a bad census row is refused, with its line" {
  bad = each(BadRow.all)
  _ = census("{headers.census}\n1830,Hóll,Jón,25,J\n{bad.text}\n") catch mistake {
    expect mistake == Mistake { line: 3, message: bad.message }
    return
  }

  panic("the row was accepted")
}

test "an age is a whole number in range" {
  expect census(
    "{headers.census}\n1835,Hóll,Jón,{each("-1", "151", "3.5", "?", "99999999999999999999")},J\n"
  ) fails Mistake { line: 2, .. }
}

test "a missing column or cell is refused" {
  expect census(each("", "year,household,name,entry\n")) fails Mistake { line: 1, .. }
  expect census("{headers.census}\n1835,Hóll,Jón,30\n") fails Mistake { line: 2, .. }
}

// What an editor, or a web page that was copied, may leave in a word. The # stands for its letters.
const markings: List<Text> = [
  "#,",
  "#;",
  "#:",
  "#?",
  "#!",
  "#*",
  "#†",
  "(#)",
  "[#]",
  "[#?]",
  "„#“",
  "'#'",
  "#-",
  "#\u{ad}",
  "\u{200b}#",
  "#\u{2060}",
  "\u{200e} #",
]

test "marks change nothing about a name but how it's printed, in any file" {
  marking = each(markings)
  plain = ["Joen", each("Sigurðsson", "Sivertsen", "Sigurðard.")]
  at = each(0..2)
  var words = plain.map(word => "{word}")
  words[at] = marking.replace("#", plain[at])
  written = words.join(" ")
  expected = Name { ..name(plain.join(" ")), written }

  expect read_register("{headers.register}\nJ,\"{written}\",,\n", forms())["J"].name == expected
  expect sightings_of_jon("{headers.census}\n1835,Hóll,\"{written}\",30,J\n")[0].name == expected

  row = ["Björn", "Bjarnar", "Biørn"].map(word => "\"{marking.replace("#", word)}\"").join(",")
  listed = read_name_forms("{headers.names}\n{row}\n")
  expect listed.agree(name("Björn Bjarnarson"), name("Biørn Björnsson"))
}

test "a patronymic is found with a mark inside it, or right after it" {
  last = each("Jóns-son", "Jóns[son]", "Jón(s)son", "Jóns\u{ad}son", "Jónsson.", "Jónsson,yngri")
  expect name("Páll {last}").patronymic == name("Páll Jónsson").patronymic
}

test "a listed abbreviation still begins a patronymic" {
  short = each("Guðm.", "Guðmund.")
  listed = read_name_forms("{headers.names}\nGuðmundur,,{short}\n")
  expect listed.agree(name("Guðmundur Guðmundsson"), name("{short} {short}son"))
}

test "a mark in place of a first name is no other name" {
  expect name("? Jónsson").patronymic == name("Páll Jónsson").patronymic
  expect not forms().agree(name("? Jónsson"), name(each("Páll Jónsson", "- Jónsson")))
}

test "what can't be seen doesn't make another household, but punctuation does" {
  homes = ["Hólskot 12", "Hóls\u{ad}kot \u{200b} 12", "Hólskot 1-2"]
  farm = census("{headers.census}\n" + homes.map(home => "1835,{home},Páll,30,\n").join(""))
  expect farm.households.values().map(residents => residents.size) == [2, 1]
}

table BadRuling | text: Str              | message: Str {
  no_word       | ",J,1835,Hóll,30"      | "the ruling is blank"
  unknown_word  | "Slip,J,1835,Hóll,30"  | `the ruling "Slip" isn't age, name, twice, father or mother`
  no_entry      | "age,,1835,Hóll,30"    | "the entry is blank"
  no_year       | "age,J,,Hóll,30"       | "the year is blank"
  short_year    | "age,J,35,Hóll,30"     | `the year "35" isn't a number from 1000 to 9999`
  no_household  | "age,J,1835,,30"       | "the household is blank"
  ditto         | "age,J,1835,»,30"      | "the household is a ditto mark (write out what it stands for)"
  no_age        | "age,J,1835,Hóll,"     | "the value is blank"
  too_old       | "age,J,1835,Hóll,151"  | `the age "151" isn't a whole number from 0 to 150`
  no_name       | "name,J,1835,Hóll,"    | "the value is blank"
  no_place      | "twice,J,,,"           | "the year is blank"
  twice_value   | "Twice,J,1835,Hóll,30" | "a twice ruling takes no value"
  no_parent     | "father,J,,,"          | "the value is blank"
  no_child      | "mother,,,,M"          | "the entry is blank"
  parent_year   | "mother,J,1835,,M"     | "a mother ruling takes no year"
  parent_home   | "FATHER,J,,Hóll,F"     | "a father ruling takes no household"
}

test "a bad ruling is refused, with its line" {
  bad = each(BadRuling.all)
  _ = samples.rulings_of(["age,J,1835,Hóll,30", bad.text]) catch mistake {
    expect mistake == Mistake { line: 3, message: bad.message }
    return
  }

  panic("the ruling was accepted")
}
