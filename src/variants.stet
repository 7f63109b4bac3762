// Lists of spellings, each of which stands for one name.
//
// A spelling may be in several lists, as Gunna is short for both Guðrún and Gunnhildur. It then
// matches the spellings of each, but doesn't make those two one name.

// For each spelling, the positions of the lists that it's in.
type Index = Map<Text, List<Size>>

pub type Variants { lists: List<List<Text>> = [], lists_by_spelling: Index = Map() }
  // The index finds every list that a spelling is in, and no other.
  claim every at, list in @lists {
    every spelling in list { finds(@lists_by_spelling, spelling, at) }
  }
  claim every spelling, found in @lists_by_spelling {
    every at in found { at < @lists.size and @lists[at].has(spelling) }
  }

pub fn Variants.new() -> Variants {
  claim every a: Text, b: Text { not result.are_listed_together(a, b) }

  Variants {}
}

pub spec fn Variants.are_listed_together(self, a: Str, b: Str) -> Bool {
  any list in @lists { list.has(a) and list.has(b) }
}

pub fn Variants.add(edit self, spellings: [Text]) {
  // These spellings are now listed together, and nothing else has changed.
  claim every a: Text, b: Text {
    @are_listed_together(a, b)
      == ((old self).are_listed_together(a, b) or (spellings.has(a) and spellings.has(b)))
  }

  add_to_index(edit @lists_by_spelling, spellings, @lists.size)
  @lists.push(copy spellings)
}

fn add_to_index(edit index: Index, spellings: [Text], list_number: Size) {
  claim every spelling: Text, at: Size {
    finds(index, spelling, at)
      == (finds(old index, spelling, at) or (at == list_number and spellings.has(spelling)))
  }

  for done, added in spellings {
    invariant every spelling: Text, at: Size {
      finds(index, spelling, at)
        == (finds(old index, spelling, at)
          or (at == list_number and spellings[..done].has(spelling)))
    }

    index.get_or_insert(added, []).push(list_number)
  }
}

spec fn finds(index: Index, spelling: Str, at: Int) -> Bool {
  index.get(spelling) is some(found) and found.has(at)
}

pub fn Variants.has(self, spelling: Str) -> Bool {
  claim result == @are_listed_together(spelling, spelling)

  @lists_by_spelling.get(spelling) is some(found) and not found.is_empty()
}

pub fn Variants.are_one_name(self, a: Str, b: Str) -> Bool {
  claim result == (a == b or @are_listed_together(a, b))

  if a == b { return true }
  found = @lists_by_spelling.get(a) else return false
  found.any(at => @lists[at].has(b))
}

pub spec fn Variants.is_listed_with_start(self, spelling: Str, start: Str) -> Bool {
  any other: Text {
    @are_listed_together(spelling, other) and other.starts_with(start)
  }
}

// Whether one of the lists that this spelling is in has a spelling with that start.
pub fn Variants.has_start(self, spelling: Str, start: Str) -> Bool {
  claim result == @is_listed_with_start(spelling, start)

  found = @lists_by_spelling.get(spelling) else return false
  found.any(at => @lists[at].any(other => other.starts_with(start)))
}

// Lists of words that are filed under keys. A key finds its lists' words, but not the other way.
pub type Lookup { lists: List<List<Text>> = [], lists_by_key: Index = Map() }
  claim every key: Text, at: Size {
    if finds(@lists_by_key, key, at) { at < @lists.size }
  }

pub fn Lookup.new() -> Lookup {
  claim every key: Text, word: Text { not result.is_filed(key, word) }

  Lookup {}
}

pub spec fn Lookup.is_filed(self, key: Str, word: Str) -> Bool {
  any at, list in @lists { finds(@lists_by_key, key, at) and list.has(word) }
}

pub fn Lookup.add(edit self, keys: [Text], words: [Text]) {
  claim every key: Text, word: Text {
    @is_filed(key, word) == ((old self).is_filed(key, word) or (keys.has(key) and words.has(word)))
  }

  if words.is_empty() { return }
  add_to_index(edit @lists_by_key, keys, @lists.size)
  @lists.push(copy words)
}

pub fn Lookup.has(self, key: Str, word: Str) -> Bool {
  claim result == @is_filed(key, word)

  found = @lists_by_key.get(key) else return false
  found.any(at => @lists[at].has(word))
}

test "a spelling in two lists matches both, and doesn't join them" {
  var variants = Variants()
  variants.add(["guðrún", "gunna"])
  variants.add(["gunnhildur", "gunna"])

  expect variants.are_one_name("gunna", "guðrún") and variants.are_one_name("gunnhildur", "gunna")
  expect not variants.are_one_name("guðrún", "gunnhildur")
}

test "a spelling that isn't listed matches only itself" {
  expect Variants().are_one_name("jón", "jón")
  expect not Variants().are_one_name("jón", "jon")
}
