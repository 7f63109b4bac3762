// Takes a written name apart, into its first name, its middle name and its patronymic.
part of names

// Returns none if the name is blank. Titles, further middle names and all that follows the
// patronymic are kept only in `written`.
pub fn NameForms.read_name(self, written: Str) -> Name? {
  words = typed.words(written).map(typed.key)
  keys = @without_titles(words)
  first = try keys.first()
  found = @find_patronymic(keys[1..], :strict)
    else @find_patronymic(@join_lone_endings(keys[1..]), :loose)
  middle = if found is some((at, _)) and at > 0 { read_middle_name(keys[1]) } else { none }
  Name { written: unicode.words(written).join(" "), first, middle, patronymic: found?.1 }
}

const titles: List<Text> = ["séra", "síra", "sr", "herra", "hr", "frú", "madama", "madame", "mad"]

// A name's last word is never a title.
fn NameForms.without_titles(self, keys: [Text]) -> [Text] {
  var rest = keys
  while rest.size > 1 and @is_title(rest[0]) { rest = rest[1..] }
  rest
}

fn NameForms.is_title(self, key: Str) -> Bool {
  not @spellings.has(key) and titles.has(typed.bare(key))
}

// A word that's nothing but marks, such as "?", says nothing about the name.
fn read_middle_name(key: Str) -> Frozen<Text>? {
  letters = typed.bare(key)
  if letters.is_empty() { none } else { Frozen.of(letters) }
}

// A middle name such as Samson, a family name or a title such as "cand." may end like a patronymic.
// So this passes over a likely middle name. Of the rest, it takes the first that's from a listed
// name, or else the first of all, with its position.
fn NameForms.find_patronymic(self, words: [Text], reading: Reading) -> (Size, Patronymic)? {
  var first: (Size, Patronymic)? = none
  for at, word in words {
    (stem, ending) = cut_ending(word) else continue
    if ending.reading is :loose and reading is :strict { continue }
    if @begins_with_sure_patronymic(words[at + 1..]) and @may_be_middle_name(word, ending) {
      continue
    }

    is_listed = @stems.has(stem)
    if ending.ends_family_names and (first is not none or not is_listed) { continue }
    found = Patronymic { word, stem, sex: ending.sex }
    if is_listed { return (at, found) }
    if first is none { first = (at, found) }
  }

  first
}

// Samson, Sivertsen and "Halld." may all seem to come from a listed name.
fn NameForms.may_be_middle_name(self, word: Str, ending: Ending) -> Bool {
  ending is :sen or word.ends_with(".") or @bare_spellings.has(typed.bare(word))
}

// A patronymic may be written as up to three words, as in "Jón s dóttir".
fn NameForms.begins_with_sure_patronymic(self, words: [Text]) -> Bool {
  first = words.first() else return false
  @is_sure_patronymic(first) or @is_sure_patronymic(@join_lone_endings(words.first_items(3))[0])
}

// Whether the word comes from a listed name, and has an ending that no family name has.
fn NameForms.is_sure_patronymic(self, word: Str) -> Bool {
  cut_ending(word) is some((stem, ending)) and not ending.ends_family_names and @stems.has(stem)
}

// Makes one word of "Sigurðs son", of "Sigurðar d" and of "Jón s dóttir".
fn NameForms.join_lone_endings(self, words: [Text]) -> List<Text> {
  var joined = List<Text>()
  for word in words {
    ending: Text = if word is "s" | "d" { "{word}." } else { word }
    if joined.is_empty() or not Ending.all.any(each => each.text == ending) {
      joined.push(word)
      continue
    }

    edit before = joined[joined.size - 1]
    whole = before.trim_suffix(".") + ending

    // In "Jónsdóttur d. 1850", joining would lose a last name that comes from Jón.
    if ending is "s." | "d." and @is_from_listed_name(before) and not @is_from_listed_name(whole) {
      continue
    }

    before = whole
  }

  joined
}

fn NameForms.is_from_listed_name(self, word: Str) -> Bool {
  cut_ending(word) is some((stem, _)) and @stems.has(stem)
}
