// The rows of the names file.
import unicode

// What's listed for one name, folded by `unicode.name_key`.
pub data Listing { name: Text, spellings: Set<Text> = Set(), genitives: Set<Text> = Set() }

pub fn Listing.new(name: Str, variants: [Str], genitives: [Str]) -> Listing {
  key = unicode.name_key(name)
  Listing {
    name: key,
    spellings: Set.of([key] + variants.map(unicode.name_key)),
    genitives: Set.of(genitives.map(unicode.name_key)),
  }
}

// Whether both spellings are listed for some name, on one of its rows or on two.
pub spec fn spell_one_name(rows: [Listing], a: Str, b: Str) -> Bool {
  any row in rows { row.spellings.has(a) and has_spelling(rows, row.name, b) }
}

spec fn has_spelling(rows: [Listing], name: Str, spelling: Str) -> Bool {
  any row in rows { row.name == name and row.spellings.has(spelling) }
}
