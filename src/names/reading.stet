// Takes a written name apart, into its first name, its middle name and its patronymic.
part of names

// Returns none if the name is blank. Titles, further middle names and all that follows the
// patronymic are kept only in `written`.
pub fn NameForms.read_name(self, written: Str) -> Name? {
  words = typed.words(written).map(typed.key)
  keys = @without_titles(words)
  first = try keys.first()
  later = keys[1..]
  found = @find_patronymic(later, :strict) else @find_patronymic(@join_lone_endings(later), :loose)
  middle = if found is some((at, _)) and at > 0 { read_middle_name(later[0]) } else { none }
  Name { written: unicode.words(written).join(" "), first, middle, patronymic: found?.1 }
}

const titles: List<Text> = ["séra", "síra", "sr", "herra", "hr", "frú", "madama", "madame", "mad"]

// A name's last word is never a title.
fn NameForms.without_titles(self, keys: [Text]) -> [Text] {
  var rest = keys
  while rest.size > 1 and @is_title(rest[0]) { rest = rest[1..] }
  rest
}

fn NameForms.is_title(self, key: Str) -> Bool {
  not @spellings.has(key) and titles.has(typed.bare(key))
}

// A word that's nothing but marks, such as "?", says nothing about the name.
fn read_middle_name(key: Str) -> Frozen<Text>? {
  letters = typed.bare(key)
  if letters.is_empty() { none } else { Frozen.of(letters) }
}

// What a word that ends like a patronymic may be, going by that word alone. The examples have Jón
// and Sivert listed.
table Kind       | is_from_listed_name: Bool {
  sure           | true   // Jónsson
  perhaps_family | true   // Sivertsen
  unlisted       | false  // Arnarson, or "cand."
  family         | false  // Thorarensen
}

type LastName { stem: Text, ending: Ending, kind: Kind }

// Returns none unless the word ends like a patronymic.
fn NameForms.as_last_name(self, word: Str) -> LastName? {
  (stem, ending) = try cut_ending(word)
  kind: Kind = match (@stems.has(stem), ending.ends_family_names) {
    (true, false) => :sure
    (true, true) => :perhaps_family
    (false, false) => :unlisted
    (false, true) => :family
  }

  LastName { stem, ending, kind }
}

// Returns the patronymic and its position among the words. Middle names aside, it's the earliest
// that's from a listed name, or else the earliest of all. After another such word, one in -sen
// or -d is a family name.
fn NameForms.find_patronymic(self, words: [Text], reading: Reading) -> (Size, Patronymic)? {
  var earliest_unlisted: (Size, Patronymic)? = none
  for at, word in words {
    LastName { stem, ending, kind } = @as_last_name(word) else continue
    if ending.reading is :loose and reading is :strict { continue }
    if @begins_with_sure_patronymic(words[at + 1..]) and @may_be_middle_name(word, ending) {
      continue
    }

    counts = match kind {
      :sure => true
      :perhaps_family | :unlisted => earliest_unlisted is none
      :family => false
    }

    if not counts { continue }
    found = (at, Patronymic { word, stem, sex: ending.sex })
    if kind.is_from_listed_name { return found }
    earliest_unlisted = found
  }

  earliest_unlisted
}

// Samson, Sivertsen and "Halld." may all seem to come from a listed name.
fn NameForms.may_be_middle_name(self, word: Str, ending: Ending) -> Bool {
  ending is :sen or word.ends_with(".") or @bare_spellings.has(typed.bare(word))
}

// This reads loosely even for a strict reading. Otherwise that would settle for "Halld." in "Jón
// Halld. Einars son", and the loose reading that finds Einar would never be tried.
fn NameForms.begins_with_sure_patronymic(self, words: [Text]) -> Bool {
  next = words.first() else return false
  if @as_last_name(next)?.kind == :sure { return true }

  // A patronymic may be written as up to three words, as in "Jón s dóttir".
  joined = @join_lone_endings(words.first_items(3))
  @as_last_name(joined[0])?.kind == :sure
}

// Makes one word of "Sigurðs son", of "Sigurðar d" and of "Jón s dóttir".
fn NameForms.join_lone_endings(self, words: [Text]) -> List<Text> {
  var joined = List<Text>()
  for word in words {
    ending: Text = if word is "s" | "d" { "{word}." } else { word }
    if joined.is_empty() or not Ending.all.any(each => each.text == ending) {
      joined.push(word)
      continue
    }

    edit before = joined[joined.size - 1]
    whole = before.trim_suffix(".") + ending

    // In "Jónsdóttur d. 1850", joining would lose a last name that comes from Jón.
    if ending is "s." | "d." and @is_from_listed_name(before) and not @is_from_listed_name(whole) {
      continue
    }

    before = whole
  }

  joined
}

fn NameForms.is_from_listed_name(self, word: Str) -> Bool {
  @as_last_name(word) is some(last) and last.kind.is_from_listed_name
}
