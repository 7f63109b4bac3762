// Icelandic names. This file has what the parts share: the types, and how a patronymic is formed.
// The parts index the names file, take a written name apart, and compare names.
part names/indexing, names/reading, names/comparing, names/specs, proofs/names

import unicode
import ./listings { Listing, has_genitive, has_spelling, share_a_row, spell_one_name }
import ./typed
import ./variants { Lookup, Variants }

pub type Sex = male | female

// A person's name. All but `written` is folded by `typed.key`, ready to be compared.
pub data Name {
  written: Text,
  first: Text,
  middle: Frozen<Text>?,  // also `typed.bare`, and frozen so that a name with none stays small
  patronymic: Patronymic?,
}

// A last name that's made from a parent's first name, whether the father's or the mother's.
// For Jónsdóttir, `word` is "jónsdóttir" and `stem` is "jón".
pub data Patronymic { word: Text, stem: Text, sex: Sex }

// Censuses were often kept in Danish, or abbreviated. Family names such as Thorarensen and Bernhard
// end in -sen and -d too, so those count only after a name that the historian has listed, and never
// after a patronymic.
table Ending   | text: Str | sex: Sex | ends_family_names: Bool | reading: Reading {
  son          | "son"     | :male    | false                   | :strict
  sen          | "sen"     | :male    | true                    | :strict
  short_son    | "s."      | :male    | false                   | :strict
  dottir       | "dóttir"  | :female  | false                   | :strict
  plain_dottir | "dottir"  | :female  | false                   | :strict
  dotter       | "dotter"  | :female  | false                   | :strict
  datter       | "datter"  | :female  | false                   | :strict
  short_dottir | "d."      | :female  | false                   | :strict
  dottur       | "dóttur"  | :female  | false                   | :loose
  plain_dottur | "dottur"  | :female  | false                   | :loose
  bare_d       | "d"       | :female  | true                    | :loose
}

// A name is read loosely only if a strict reading finds no patronymic in it.
type Reading = strict | loose

// The historian's name forms: how each name is spelled, and how it begins a patronymic.
pub type NameForms {
  pub readonly spellings: Variants,
  pub readonly bare_spellings: Variants,  // with no punctuation, as middle names are compared
  pub readonly stems: Variants,
  stems_by_spelling: Lookup = Lookup(),
  whole_by_stem: Lookup = Lookup(),  // the stems of the last names that are listed whole
  with_genitive: Set<Text> = Set(),
}

// Returns the stems that a name with this ending usually has: Helgu for Helga, Helga for Helgi, and
// Ólafs, Þórðar and Péturs for Ólafur, Þórður and Pétur. Egill also has Egils, and Biarne Biarna.
fn regular_stems(key: Str) -> List<Text> {
  claim result.size > 0

  if key.strip_suffix("a") is some(root) { return ["{root}u"] }
  if key.strip_suffix("i") is some(root) { return ["{root}a"] }
  root = key.trim_suffix("ur")
  var stems: List<Text> = [stem_of(root), "{root}ar", stem_of(key)]
  if key.ends_with("nn") or key.ends_with("ll") { stems.push(key[..key.size - 1]) }
  if key.strip_suffix("e") is some(start) { stems.push("{start}a") }
  stems
}

// Clerks wrote both Jónsson and Jónson, so a stem is compared without any final s.
fn stem_of(key: Str) -> Text {
  claim key.starts_with(result) and not result.ends_with("s")
  claim every at in result.size..key.size { key[at] == 's' }

  key.trim_end_chars("s")
}

fn cut_ending(word: Str) -> (Text, Ending)? {
  // A last name's stem is that of the genitive that it begins with, whatever its ending.
  claim every genitive: Text, ending: Ending {
    if word == genitive + ending.text and not stem_of(genitive).is_empty() {
      result is some((stem, found)) and stem == stem_of(genitive) and found == ending
    }
  }

  ending = try Ending.all.first_where(each => word.ends_with(each.text))
  stem = stem_of(word.trim_suffix(ending.text))
  if stem.is_empty() { none } else { (stem, ending) }
}
