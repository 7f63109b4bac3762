// Icelandic names: how one is taken apart, and when two spellings are the same name.
import unicode
import ./listings { Listing, share_a_row, spell_one_name }
import ./variants { Variants }

pub type Sex = male | female

// A person's name. All but `written` is folded by `unicode.name_key`, ready to be compared.
pub data Name { written: Text, first: Text, patronymic: Patronymic? }

// A last name that's made from a parent's first name, whether the father's or the mother's.
// For Jónsdóttir, `word` is "jónsdóttir" and `stem` is "jón".
pub data Patronymic { word: Text, stem: Text, sex: Sex }

// Censuses were often kept in Danish, or abbreviated. Family names such as Thorarensen end in -sen
// too, so that ending counts only after a name that the historian has listed.
table Ending   | text: Str | sex: Sex | needs_listed_stem: Bool {
  son          | "son"     | :male    | false
  sen          | "sen"     | :male    | true
  short_son    | "s."      | :male    | false
  dottir       | "dóttir"  | :female  | false
  plain_dottir | "dottir"  | :female  | false
  dotter       | "dotter"  | :female  | false
  datter       | "datter"  | :female  | false
  short_dottir | "d."      | :female  | false
}

// The historian's name forms: how each name is spelled, and how it begins a patronymic.
pub type NameForms {
  pub readonly spellings: Variants,
  pub readonly stems: Variants,
  with_genitive: Set<Text> = Set(),
}

pub fn NameForms.new(rows: [Listing]) -> NameForms {
  // Spellings of one name are variants however they're spread over its rows, and no others are.
  claim every a: Text, b: Text {
    result.spellings.are_listed_together(a, b) == spell_one_name(rows, a, b)
  }

  // A regular genitive of any spelling of a parent's name is found to come from that parent.
  claim every parent: Name, spelling: Text, last: Patronymic {
    if spell_one_name(rows, parent.first, spelling) and regular_stems(spelling).has(last.stem) {
      result.derives(last, parent)
    }
  }

  var forms = NameForms { spellings: Variants(), stems: Variants() }
  joined = listings.one_per_name(rows)
  for done, listing in joined {
    invariant every a: Text, b: Text {
      forms.spellings.are_listed_together(a, b) == share_a_row(joined[..done], a, b)
    }

    invariant every a: Text, b: Text {
      if forms.spellings.are_listed_together(a, b) { forms.share_regular_stems(a, b) }
    }

    forms.add(listing.spellings.keys(), listing.genitives.keys())
  }

  forms
}

// Adds one name. Each spelling brings its regular genitives, so that listing Arni beside Árni is
// enough to make Arnason a variant of Árnason.
fn NameForms.add(edit self, spellings: [Text], genitives: [Text]) {
  claim every a: Text, b: Text {
    @spellings.are_listed_together(a, b)
      == ((old @spellings).are_listed_together(a, b) or (spellings.has(a) and spellings.has(b)))
  }

  claim every a: Text, b: Text {
    if (old self).share_regular_stems(a, b) or (spellings.has(a) and spellings.has(b)) {
      @share_regular_stems(a, b)
    }
  }

  if not genitives.is_empty() { @with_genitive.extend(spellings) }
  @spellings.add(spellings)

  listed = genitives.map(key => stem_of(key))
  regular = spellings.flat_map(key => regular_stems(key))
  prove every key in spellings {
    every stem in regular_stems(key) { regular.has(stem) }
  }

  in_last_names =
    (spellings + genitives).filter_map(key => cut_ending(key).map(((stem, _)) => stem))
  @stems.add(listed + regular + in_last_names)
}

spec fn NameForms.share_regular_stems(self, a: Str, b: Str) -> Bool {
  every ours in regular_stems(a) {
    every theirs in regular_stems(b) { @stems.are_listed_together(ours, theirs) }
  }
}

// Returns the stems that a name with this ending usually has: Helgu for Helga, Helga for Helgi, and
// Ólafs, Þórðar and Péturs for Ólafur, Þórður and Pétur. Egill also has Egils, and Biarne Biarna.
fn regular_stems(key: Str) -> List<Text> {
  claim result.size > 0

  if key.strip_suffix("a") is some(root) { return ["{root}u"] }
  if key.strip_suffix("i") is some(root) { return ["{root}a"] }
  root = key.trim_suffix("ur")
  var stems: List<Text> = [stem_of(root), "{root}ar", stem_of(key)]
  if key.ends_with("nn") or key.ends_with("ll") { stems.push(key[..key.size - 1]) }
  if key.strip_suffix("e") is some(start) { stems.push("{start}a") }
  stems
}

// Clerks wrote both Jónsson and Jónson, so a stem is compared without any final s.
fn stem_of(key: Str) -> Text { unicode.split_suffix_where(key, letter => letter == 's').0 }

// Returns none if the name is blank. Middle names, family names and words like "yngri" (the
// younger) are kept only in `written`.
pub fn NameForms.read_name(self, written: Str) -> Name? {
  words = unicode.words(written)
  keys = words.map(unicode.name_key)
  first = try keys.first()
  patronymics = keys[1..].filter_map(key => @read_patronymic(key))
  Name { written: words.join(" "), first, patronymic: patronymics.last() }
}

fn NameForms.read_patronymic(self, word: Str) -> Patronymic? {
  (stem, ending) = try cut_ending(word)
  if ending.needs_listed_stem and not @stems.has(stem) { return none }
  Patronymic { word, stem, sex: ending.sex }
}

fn cut_ending(word: Str) -> (Text, Ending)? {
  ending = try Ending.all.first_where(each => word.ends_with(each.text))
  stem = stem_of(word.trim_suffix(ending.text))
  if stem.is_empty() { none } else { (stem, ending) }
}

// Whether each part that both names have is spelled alike, or listed as variants of one name.
pub spec fn NameForms.differ_only_by_variants(self, a: Name, b: Name) -> Bool {
  (a.first == b.first or @spellings.are_listed_together(a.first, b.first))
    and if a.patronymic is some(ours) and b.patronymic is some(theirs) {
      ours.word == theirs.word
        or ours.stem == theirs.stem
        or @spellings.are_listed_together(ours.word, theirs.word)
        or @stems.are_listed_together(ours.stem, theirs.stem)
    } else {
      true
    }
}

// Whether one person could have been written down under both names.
pub fn NameForms.agree(self, a: Name, b: Name) -> Bool {
  claim result == @differ_only_by_variants(a, b)

  if not @share_first_name(a, b) { return false }
  ours = a.patronymic else return true
  theirs = b.patronymic else return true
  @stems.are_one_name(ours.stem, theirs.stem) or @spellings.are_one_name(ours.word, theirs.word)
}

pub fn NameForms.share_first_name(self, a: Name, b: Name) -> Bool {
  @spellings.are_one_name(a.first, b.first)
}

// Whether a last name is made from this parent's first name.
pub fn NameForms.derives(self, last: Patronymic, parent: Name) -> Bool {
  claim every spelling: Text {
    if @share_regular_stems(parent.first, spelling) and regular_stems(spelling).has(last.stem) {
      result
    }
  }

  regular_stems(parent.first).any(stem => @stems.are_one_name(stem, last.stem))
}

pub fn NameForms.has_genitive(self, name: Name) -> Bool { @with_genitive.has(name.first) }
