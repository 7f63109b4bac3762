// The rows of the names file.
import unicode

// What's listed for one name, folded by `unicode.name_key`.
pub data Listing { name: Text, spellings: Set<Text> = Set(), genitives: Set<Text> = Set() }

pub fn Listing.new(name: Str, variants: [Str], genitives: [Str]) -> Listing {
  key = unicode.name_key(name)
  Listing {
    name: key,
    spellings: Set.of([key] + variants.map(unicode.name_key)),
    genitives: Set.of(genitives.map(unicode.name_key)),
  }
}
