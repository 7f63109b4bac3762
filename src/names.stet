// Icelandic names: how one is taken apart, and when two spellings are the same name.
part names/indexing, names/reading, names/specs, proofs/names

import unicode
import ./listings { Listing, has_genitive, has_spelling, share_a_row, spell_one_name }
import ./typed
import ./variants { Lookup, Variants }

pub type Sex = male | female

// A person's name. All but `written` is folded by `typed.key`, ready to be compared.
pub data Name {
  written: Text,
  first: Text,
  middle: Frozen<Text>?,  // also `typed.bare`, and frozen so that a name with none stays small
  patronymic: Patronymic?,
}

// A last name that's made from a parent's first name, whether the father's or the mother's.
// For Jónsdóttir, `word` is "jónsdóttir" and `stem` is "jón".
pub data Patronymic { word: Text, stem: Text, sex: Sex }

// Censuses were often kept in Danish, or abbreviated. Family names such as Thorarensen and Bernhard
// end in -sen and -d too, so those count only after a name that the historian has listed, and never
// after a patronymic.
table Ending   | text: Str | sex: Sex | ends_family_names: Bool | reading: Reading {
  son          | "son"     | :male    | false                   | :strict
  sen          | "sen"     | :male    | true                    | :strict
  short_son    | "s."      | :male    | false                   | :strict
  dottir       | "dóttir"  | :female  | false                   | :strict
  plain_dottir | "dottir"  | :female  | false                   | :strict
  dotter       | "dotter"  | :female  | false                   | :strict
  datter       | "datter"  | :female  | false                   | :strict
  short_dottir | "d."      | :female  | false                   | :strict
  dottur       | "dóttur"  | :female  | false                   | :loose
  plain_dottur | "dottur"  | :female  | false                   | :loose
  bare_d       | "d"       | :female  | true                    | :loose
}

// A name is read loosely only if a strict reading finds no patronymic in it.
type Reading = strict | loose

// The historian's name forms: how each name is spelled, and how it begins a patronymic.
pub type NameForms {
  pub readonly spellings: Variants,
  pub readonly bare_spellings: Variants,  // with no punctuation, as middle names are compared
  pub readonly stems: Variants,
  stems_by_spelling: Lookup = Lookup(),
  whole_by_stem: Lookup = Lookup(),  // the stems of the last names that are listed whole
  with_genitive: Set<Text> = Set(),
}

// Returns the stems that a name with this ending usually has: Helgu for Helga, Helga for Helgi, and
// Ólafs, Þórðar and Péturs for Ólafur, Þórður and Pétur. Egill also has Egils, and Biarne Biarna.
fn regular_stems(key: Str) -> List<Text> {
  claim result.size > 0

  if key.strip_suffix("a") is some(root) { return ["{root}u"] }
  if key.strip_suffix("i") is some(root) { return ["{root}a"] }
  root = key.trim_suffix("ur")
  var stems: List<Text> = [stem_of(root), "{root}ar", stem_of(key)]
  if key.ends_with("nn") or key.ends_with("ll") { stems.push(key[..key.size - 1]) }
  if key.strip_suffix("e") is some(start) { stems.push("{start}a") }
  stems
}

// Clerks wrote both Jónsson and Jónson, so a stem is compared without any final s.
fn stem_of(key: Str) -> Text {
  claim key.starts_with(result) and not result.ends_with("s")
  claim every at in result.size..key.size { key[at] == 's' }

  key.trim_end_chars("s")
}

fn cut_ending(word: Str) -> (Text, Ending)? {
  // A last name's stem is that of the genitive that it begins with, whatever its ending.
  claim every genitive: Text, ending: Ending {
    if word == genitive + ending.text and not stem_of(genitive).is_empty() {
      result is some((stem, found)) and stem == stem_of(genitive) and found == ending
    }
  }

  ending = try Ending.all.first_where(each => word.ends_with(each.text))
  stem = stem_of(word.trim_suffix(ending.text))
  if stem.is_empty() { none } else { (stem, ending) }
}

// Whether one person could have been written down under both names.
pub fn NameForms.agree(self, a: Name, b: Name) -> Bool {
  claim result == @differ_only_by_variants(a, b)

  // A middle name never conflicts with its own initial, or with a name that has none.
  claim if is_short_for(a.middle?.value, b.middle?.value)
      or is_short_for(b.middle?.value, a.middle?.value) {
    result == @differ_only_by_variants(Name { ..a, middle: none }, Name { ..b, middle: none })
  }

  if not (@share_first_name(a, b) and @middle_names_agree(a, b)) { return false }
  ours = a.patronymic else return true
  theirs = b.patronymic else return true
  @stems.are_one_name(ours.stem, theirs.stem) or @spellings.are_one_name(ours.word, theirs.word)
}

pub fn NameForms.share_first_name(self, a: Name, b: Name) -> Bool {
  @spellings.are_one_name(a.first, b.first)
}

// A middle name may be left out, or be in any listed spelling, whole or shortened as to an initial.
pub fn NameForms.middle_names_agree(self, a: Name, b: Name) -> Bool {
  ours = a.middle else return true
  theirs = b.middle else return true
  @can_shorten(ours, theirs) or @can_shorten(theirs, ours)
}

fn NameForms.can_shorten(self, middle: Str, short: Str) -> Bool {
  middle.starts_with(short) or @bare_spellings.has_start(middle, short)
}

// A middle name that's listed never conflicts with another spelling of that name, or with the start
// of one, however they're spread over its rows.
pub proof fn listed_middle_names_agree(
  rows: [Listing],
  a: Name,
  b: Name,
  ours: Text,
  theirs: Text,
) {
  require spell_one_name(rows, ours, theirs)
  require a.middle is some(first) and first.value == typed.bare(ours)
  require b.middle is some(second) and typed.bare(theirs).starts_with(second.value)
  claim NameForms(rows).middle_names_agree(a, b) and NameForms(rows).middle_names_agree(b, a)

  prove are_bare_spellings(rows, typed.bare(ours), typed.bare(theirs))
}

// Whether a last name is made from this parent's first name.
pub fn NameForms.derives(self, last: Patronymic, parent: Name) -> Bool {
  claim result
    == (@stems_by_spelling.is_filed(parent.first, last.stem)
      or any own in regular_stems(parent.first) {
        own == last.stem or @whole_by_stem.is_filed(own, last.stem)
      })

  @stems_by_spelling.has(parent.first, last.stem)
    or regular_stems(parent.first)
      .any(own => own == last.stem or @whole_by_stem.has(own, last.stem))
}

pub fn NameForms.has_genitive(self, name: Name) -> Bool { @with_genitive.has(name.first) }
