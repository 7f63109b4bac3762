import unicode
import ./samples { forms, name }

fn agree(a: Str, b: Str) -> Bool { forms().agree(name(a), name(b)) }

// How a clerk may end a patronymic. A plain ending is found on the first reading, and the others on
// the second. One that `needs_listing` counts only after a listed name, since family names have it.
table Written            | text: Str   | sex: Sex | is_plain: Bool | needs_listing: Bool {
  son                    | "son"       | :male    | true           | false
  sen                    | "sen"       | :male    | true           | true
  short_son              | "s."        | :male    | true           | false
  dottir                 | "dóttir"    | :female  | true           | false
  unaccented_dottir      | "dottir"    | :female  | true           | false
  dotter                 | "dotter"    | :female  | true           | false
  datter                 | "datter"    | :female  | true           | false
  short_dottir           | "d."        | :female  | true           | false
  dottur                 | "dóttur"    | :female  | false          | false
  unaccented_dottur      | "dottur"    | :female  | false          | false
  d                      | "d"         | :female  | false          | true
  lone_son               | " son"      | :male    | false          | false
  lone_sen               | " sen"      | :male    | false          | true
  lone_s                 | " s"        | :male    | false          | false
  lone_short_son         | " S."       | :male    | false          | false
  lone_dottir            | " Dóttir"   | :female  | false          | false
  lone_unaccented_dottir | " dottir"   | :female  | false          | false
  lone_dottur            | " dóttur"   | :female  | false          | false
  lone_unaccented_dottur | " dottur"   | :female  | false          | false
  lone_dotter            | " dotter"   | :female  | false          | false
  lone_datter            | " datter"   | :female  | false          | false
  lone_d                 | " d"        | :female  | false          | false
  lone_short_dottir      | " d."       | :female  | false          | false
  twice_parted           | " s dóttir" | :female  | false          | false
}

fn plain_endings() -> List<Written> { Written.all.filter(ending => ending.is_plain) }

fn loose_endings() -> List<Written> { Written.all.filter(ending => not ending.is_plain) }

// Returns the last names that a genitive makes with those endings that no family name shares.
fn sure_last_names(genitive: Str, endings: [Written]) -> List<Text> {
  endings.filter(ending => not ending.needs_listing).map(ending => "{genitive}{ending.text}")
}

test "a name is taken apart" {
  expect name(" Anna  María Jónsdóttir yngri ") == Name {
    written: "Anna María Jónsdóttir yngri",
    first: "anna",
    middle: Frozen.of("maría"),
    patronymic: Patronymic { word: "jónsdóttir", stem: "jón", sex: :female },
  }

  expect forms().read_name(" \u{a0}") is none
}

test "each plain ending gives the sex, and all but -sen do so after a name that isn't listed" {
  ending = each(plain_endings())
  expect name("Kristín Jóns{ending.text}").patronymic
    == Patronymic { word: "jóns{ending.text}", stem: "jón", sex: ending.sex }
  expect name("Kristín Helga{ending.text}").patronymic?.sex
    == if ending.needs_listing { none } else { some(ending.sex) }
}

// Sivert is listed, and the others aren't.
const later_words: List<Text> = [
  "", "Briem", "Sivertsen", "Thorarensen", "Thorsteinsson", "cand.", "niðurs.", "fósturdóttir",
]

test "no family name or title after a patronymic is taken for it" {
  plain = plain_endings()
  last = each(sure_last_names("Jóns", plain) + sure_last_names("Arnar", plain) + ["Joensen"])
  expect name("Kristín {last} {each(later_words)}").patronymic?.word == last.lower_ascii()
}

test "no middle name is taken for the patronymic of a listed name that follows it" {
  last = each(sure_last_names("Jóns", plain_endings()))
  written = "Páll {each("Samson", "Guðmund.", "Örn")} {last} {each(later_words)}"
  expect name(written).patronymic?.stem == "jón"
}

test "family names, initials and first names aren't patronymics" {
  expect name(each("Bjarni Thorarensen", "Páll Briem", "Jón S.", "Samson")).patronymic is none
}

test "listed variants agree, in a first name and in a patronymic" {
  expect agree("Jón Sigurðsson", "{each("Jon", "Joen")} {each("Sigurðarson", "Sivertsen")}")
  expect agree("Guðrún Jónsdóttir", "Gudrun {each("Jonsdottir", "Joensdatter", "Jónsd.")}")
  expect agree("Jón Magnússon", each("Jón Magnúsarson", "Jón Magnúson", "Jón Magnúss."))
}

test "a variant brings its regular genitive" {
  listed = NameForms([
    Listing("Árni", ["Arni"], ["Árna"]),
    Listing("Þórður", ["Thordur"], ["Þórðar"]),
    Listing("Pétur", ["Petur"], ["Péturs"]),
  ])

  expect listed.agree(name("Jón Árnason"), name("Jón Arnason"))
  expect listed.agree(name("Jón Þórðarson"), name("Jón Thordarson"))
  expect listed.agree(name("Jón Pétursson"), name("Jón Petursson"))
}

test "-sen ends a patronymic after any regular genitive of a listed spelling" {
  listed = NameForms([Listing("Þorsteinn", ["Thorsteinn"], []), Listing("Páll", ["Pall"], [])])
  written = each("Jón Thorsteinsen", "Jón Palsen")
  expect listed.read_name(written)?.patronymic is not none
  expect name(written).patronymic is none
}

test "Helgi's son isn't Helga's" {
  listed = NameForms([Listing("Helga", [], ["Helgu"])])
  expect not listed.agree(name("Jón Helgason"), name("Jón Helguson"))
}

test "whole last names can be listed as variants" {
  listed = NameForms([Listing("Björnsson", ["Bjarnarson"], [])])
  expect listed.agree(name("Jón Björnsson"), name("Jón Bjarnarson"))
}

test "case and the way an accent was typed don't matter" {
  expect agree("Þórður Jónsson", each("ÞÓRÐUR JÓNSSON", "Þo\u{301}rður Jo\u{301}nsson"))
}

test "a missing patronymic agrees with any" { expect agree("Jón", "Jón Magnússon") }

test "other names don't agree, however alike they look" {
  expect not agree("Jón Jónsson", each("Jónas Jónsson", "Jón Sigurðsson", "Jón Jónasson"))
  expect not agree("Árni", "Arni")
}

test "a whole last name that's listed comes from the parent's name" {
  as_variant = NameForms([Listing("Björnsson", ["Bjarnarson"], [])])
  as_genitive = NameForms([Listing("Björn", [], ["Bjarnarson"])])

  last = name("Helga Bjarnardóttir").patronymic else panic("that's a patronymic")
  expect as_variant.derives(last, name("Björn")) and as_genitive.derives(last, name("Björn"))
}

test "a patronymic gives the parent's name and the sex, however its ending is written" {
  ending = each(Written.all)
  (genitive, stem, is_listed) =
    each(("Jóns", "jón", true), ("Sigurðar", "sigurðar", true), ("Helga", "helga", false))
  last = name("Kim {each("", "María ")}{genitive}{ending.text} {each("", "Briem")}").patronymic
  if is_listed or not ending.needs_listing {
    expect last?.stem == stem and last?.sex == ending.sex
  } else {
    expect last is none
  }
}

test "a name that has a plain patronymic isn't read again" {
  loose = "Sigurðar{each(loose_endings()).text}"
  plain = each("Jónsson", "Arnard.", "Joensen")
  expect name("Kim {loose} {plain}").patronymic == name("Kim {plain}").patronymic
  expect name("Kim Jónsson {loose}").patronymic == name("Kim Jónsson").patronymic
}

test "a word in -sen or a period gives way to a patronymic that only the second reading finds" {
  loose = each(sure_last_names("Sigurðar", loose_endings()))
  expect name("Kim {each("Arnard.", "Joensen")} {loose}").patronymic
    == name("Kim {loose}").patronymic
}

test "a word in -sen or a period doesn't give way to what may be a family name" {
  family = "Sigurðar{each(Written.all.filter(ending => ending.needs_listing)).text}"
  last = each("Arnard.", "Joensen")
  expect name("Kim {last} {family}").patronymic == name("Kim {last}").patronymic
}

test "an ending isn't joined to the first name" {
  expect name("Jón{each(Written.all).text} {each("", "Briem")}").patronymic is none
}

test "a -d after another patronymic is a family name, as a -sen is" {
  expect name("Anna Arnar{each("dóttur", " dóttir")} Jónsd").patronymic?.stem == "arnar"
}

test "an initial or the d. of a death doesn't spoil the patronymic before it" {
  last = name("Kim Jóns{each(Written.all).text} {each("S.", "d. 1850")}").patronymic
  expect last?.stem == "jón"
}

test "a lone ending is joined to a name that ends in -d" {
  listed = NameForms([Listing("Thor", [], []), Listing("Thord", [], [])])
  last = listed.read_name("Páll Thord {each("s", "son")}")?.patronymic
  expect last?.stem == "thord" and last?.sex == :male
}

test "a listed spelling in -d isn't a whole last name, but one in -dóttur is" {
  listed = NameForms([Listing("Þórður", ["Thord"], []), Listing("Björn", [], ["Bjarnardóttur"])])
  expect not listed.agree(name("Jón Þórðarson"), name("Jón Thorsson"))
  expect listed.agree(name("Anna Björnsdóttir"), name("Anna Bjarnardóttur"))
}

fn fits(rows: [Listing], last_name: Str, parent: Str) -> Bool {
  last = name("Páll {last_name}").patronymic else panic("that's a patronymic")
  NameForms(rows).derives(last, name(parent))
}

test "a whole last name fits a parent whose regular genitive is listed beside it" {
  row = each(
    Listing("Bjarnarson", ["Björnsson"], []),
    Listing("Bjarnarson", [], ["Björns"]),
    Listing("Björnsson", ["Bjarnarson"], ["Bjarnar"]),
  )
  rows = [row, Listing("Björn", ["Biørn"], [])]
  expect fits(rows, "Bjarnarson", "Björn") and not fits(rows, "Bjarnarson", "Biørn")
}

test "a whole last name doesn't lend its name's genitives to another name" {
  rows = [Listing("Steinn", ["Stein", each("Steinsson", "Steinsen", "Steinarson")], ["Steins"])]
  expect fits(rows, "Steinsson", "Steinn") and fits(rows, "Steinarson", each("Steinn", "Steinar"))
  expect not fits(rows, "Steinsson", "Steinar")
}

fn middle_of(written: Str) -> Text? { name(written).middle?.value }

test "the second word is the middle name, if the patronymic comes after it" {
  last = each(["Jónsson", "Arnarson"] + Written.all.map(ending => "Jóns{ending.text}"))
  (between, middle) = each(
    ("", none),
    ("María", some("maría")),
    ("yngri", some("yngri")),
    ("María Ósk", some("maría")),
  )

  expect middle_of("Kim {between} {last} {each("", "yngri", "Briem")}") == middle
}

test "a name with no patronymic has no middle name" {
  expect name(each("Anna", "Anna María", "Anna María Briem", "Jón S. Thorarensen")).middle is none
}

test "a middle name loses its case and all its punctuation, but not its accents" {
  (written, middle) = each(
    ("[A\u{301}RNI?]", some("árni")),
    ("S.", some("s")),
    ("D", some("d")),
    ("Sig.", some("sig")),
    ("?", none),
    ("[...] Páll", none),
  )

  expect middle_of("Kim {written} {each("Jónsson", "Jóns son", "Jónsd")}") == middle
}

test "a second word that ends like a patronymic is the middle name, unless it's taken for one" {
  (written, middle) = each(("Guðmund.", "guðmund"), ("Samson", "samson"))
  expect middle_of("Kim {written} Jónsson") == middle

  last = each("Arnarson", "Jóns son", "Jónsd")
  found = name("Kim {written} {last}")
  if written == "Guðmund." and last == "Jóns son" {
    expect found.middle?.value == middle and found.patronymic?.stem == "jón"
  } else {
    expect found.middle is none and found.patronymic?.word == written.lower_ascii()
  }
}

test "an initial after the middle name isn't part of it" {
  expect middle_of("Anna María {each("S.", "D")} {each("Jónsdóttir", "Jónsdóttur")}") == "maría"
}

// Compares two names that differ only between the first name and the patronymic.
fn middles_agree(ours: Str, theirs: Str, listed: NameForms = forms()) -> Bool {
  (a, b) = (name("Jón {ours} Jónsson"), name("Jón {theirs} Jónsson"))
  expect listed.agree(a, b) == listed.agree(b, a)
  listed.agree(a, b)
}

test "a middle name agrees with its own start, and with none" {
  expect middles_agree("Sigurður", each("SIGURÐUR", "[Sigurður?]", "Sig.", "S.", "s", "?", ""))
  expect middles_agree("Sigurður Páll", "Sigurður Ari")
  expect agree("Anna María Jónsdóttir", each("Anna", "Anna Sigríður", "Anna Sigríður Briem"))
}

test "every letter is the initial of the middle names that begin with it" {
  letter = each("aábcdðeéfghiíjklmnoópqrstuúvwxyýzþæöø".char_list())
  initial = each("{letter}", "{unicode.upper_char(letter)}.")
  last = each("Jónsson", "Arnard.", "Jóns son", "Jónsd")
  expect agree("Kim {initial} {last}", "Kim {letter}ni {last}")
  expect not agree("Kim {initial} {last}", "Kim 1{letter} {last}")
}

test "other middle names conflict, and accents count" {
  expect not middles_agree("Sigurður", each("Sigríður", "Sigr.", "Urður", "P.", "yngri"))
  expect not middles_agree("Ari", each("Á.", "A\u{301}."))
  expect not middles_agree("A.", each("Árni", "A\u{301}rni"))
}

test "middle names that are listed as variants agree, however they're listed or punctuated" {
  listed = NameForms([
    Listing("Þórður", [each("Thord", "Thord.")], []),
    Listing("Pétur", ["Peder"], []),
    Listing("þórður", ["Tordur"], []),
  ])

  expect middles_agree(each("Þórður", "Tordur"), each("Thord", "[THORD.]"), listed)
  expect not middles_agree("Þórður", each("Peder", "Ped."), listed)
}

test "a listed middle name agrees with the start of any other spelling of that name" {
  listed = NameForms([
    Listing("Þórður", ["Thordur"], []),
    Listing("Þorkell", each(["Torkel"], []), []),
    Listing("þórður", ["Tordur"], []),
  ])

  expect middles_agree(
    each("Þórður", "Thordur", "Tordur"),
    each("Þ.", "Th.", "Thord.", "TOR"),
    listed,
  )
  expect not middles_agree("Þorkell", each("Th.", "Thordur", "Tord."), listed)
  expect not middles_agree(each("Þ.", "Þórð."), each("Th.", "Thordurr"), listed)
}

test "middle names that share a variant stay different names" {
  listed = NameForms([Listing("Guðrún", ["Gunna"], []), Listing("Gunnhildur", ["Gunna"], [])])
  expect middles_agree("Gunna", each("Guðrún", "Gunnhildur"), listed)
  expect not middles_agree("Guðrún", each("Gunnhildur", "Gunnh."), listed)
}

// Some start of each of these ends like a patronymic, and here it seems to come from a listed name.
const lookalikes: List<Text> = [
  "Halldór", "Steindór", "Jónsteinn", "Samson", "Sivertsen", "Rósenberg",
]

const short_names: List<Text> = ["Jón", "Einar", "Hallur", "Steinn", "Sam", "Sivert", "Rós"]

fn lookalike_forms(full: Str, variants: [Text]) -> NameForms {
  NameForms(short_names.map(other => Listing(other, [], [])) + [Listing(full, variants, [])])
}

// Returns every start of the name, with a period after it.
fn short_forms(full: Str) -> List<Text> {
  letters = full.char_list()
  List.filled_by(letters.size, at => letters[..=at].map(each => "{each}").join("") + ".")
}

test "a middle name, however it's shortened, doesn't hide a patronymic from a listed name" {
  full = each(lookalikes)
  short = short_forms(full)
  listed = lookalike_forms(full, each(short, []))
  for middle in short + [full] {
    for last in sure_last_names("Einars", Written.all) {
      plain = listed.read_name("Kim {last}") else panic("the name isn't blank")
      written = "Kim {middle} {last}"
      expected = Frozen.of(unicode.lower(middle.trim_suffix(".")))
      expect listed.read_name(written) == Name { ..plain, written, middle: expected }
    }
  }
}

test "a patronymic stays one before any other word, even a listed name in -sen or -d" {
  listed = lookalike_forms("Bjarnarson", [])
  last = each("Einarss.", "Einarsd.", "Einarsen", "Bjarnarson")
  later = each("Sivertsen", "Sivert sen", "Steind", "Arnarson", "Briem Jónsson", "cand.", "d. 1850")
  expect listed.read_name("Kim {last} {later}")?.patronymic?.word == last.lower_ascii()
}

test "a patronymic that's written out and isn't listed whole stays one, even before another" {
  listed = lookalike_forms("Samson", [])
  last = each("Einarsson", "Einarsdatter")
  expect listed.read_name("Kim {last} {each("Jónsson", "Samson")}")?.patronymic?.word
    == last.lower_ascii()
}

const every_title: List<Text> = [
  "séra", "síra", "sr", "herra", "hr", "frú", "madama", "madame", "mad",
]

test "titles change nothing about a name but how it's printed" {
  title = each(every_title)
  marked = each(
    title,
    "{unicode.upper(title)}.",
    "[{unicode.nfd(title)}.?]",
    "{title},",
    "Hr. {title} {title}",
  )

  plain = each(
    "Jón",
    "Jón Briem",
    "Anna M. Jónsdóttir",
    "Páll Jóns son",
    "Jóns son",
    "Jónsson",
    "? Jónsson",
    "Séra",
  )
  written = "{marked} {plain}"
  expect name(written) == Name { ..name(plain), written }
}

test "a title is one only at the start of a name, and not as its last word or a listed spelling" {
  title = each(every_title)
  expect name(title).first == title and middle_of("Jón {title} Jónsson") == title

  listed = NameForms([each(Listing(title, [], []), Listing("Sigurður", [title], []))])
  other = if title == "hr" { "Sr." } else { "Hr." }
  expect listed.read_name("{each("", other)} {title} Jón Jónsson")?.first == title
}

test "any other title is taken for the first name" {
  title = each("sera", "fru", "dr", "madam", "síraj")
  expect name("{title} Jón Jónsson").first == title
}

test "listing a short form that ends like a patronymic changes nothing about last names" {
  full = each(lookalikes)
  short = short_forms(full).filter(form => cut_ending(typed.key(form)) is not none)
  (plain, listed) = (lookalike_forms(full, []), lookalike_forms(full, short))
  expect short.size > 0
  expect short.all(form => listed.agree(name(form), name(full)))

  genitives = ["Jóns", "Einars", "Halls", "Steins", "Sams", "Siverts", "Rós", "{full}s"]
  for child in genitives.map(genitive => name("Páll {genitive}son")) {
    last = child.patronymic else panic("that's a patronymic")
    for parent in (short_names + [full]).map(first => name(first)) {
      expect listed.derives(last, parent) == plain.derives(last, parent)
    }

    for other in genitives.map(genitive => name("Páll {genitive}dóttir")) {
      expect listed.agree(child, other) == plain.agree(child, other)
    }
  }
}

test "a shortened last name that's listed whole fits, even as the name of its row" {
  row = each(
    Listing("Björn", ["Bjarnard."], []),
    Listing("Björn", ["Bjarnars."], []),
    Listing("Bjarnard.", ["Björnsdóttir"], []),
    Listing("Bjarnardóttir", ["Bjarnard.", "Björnsd."], []),
  )

  expect fits([row], "Bjarnardóttir", "Björn")
}
