// The rows of the names file, of which one name may have several.
import ./typed

// What's listed for one name, folded by `typed.key`.
pub data Listing { name: Text, spellings: Set<Text> = Set(), genitives: Set<Text> = Set() }

pub fn Listing.new(name: Str, variants: [Text], genitives: [Text]) -> Listing {
  key = typed.key(name)
  Listing {
    name: key,
    spellings: Set.of([key] + variants.map(typed.key)),
    genitives: Set.of(genitives.map(typed.key)),
  }
}

// Whether both spellings are listed for some name, on one of its rows or on two.
pub spec fn spell_one_name(rows: [Listing], a: Str, b: Str) -> Bool {
  any row in rows { row.spellings.has(a) and has_spelling(rows, row.name, b) }
}

pub spec fn has_spelling(rows: [Listing], name: Str, spelling: Str) -> Bool {
  any row in rows { row.name == name and row.spellings.has(spelling) }
}

pub spec fn has_genitive(rows: [Listing], name: Str, genitive: Str) -> Bool {
  any row in rows { row.name == name and row.genitives.has(genitive) }
}

// Joins the rows that have the same name, wherever they stand.
pub fn one_per_name(rows: [Listing]) -> List<Listing> {
  claim every a: Text, b: Text { share_a_row(result, a, b) == spell_one_name(rows, a, b) }
  claim are_joined(result, rows)

  by_name(rows).values()
}

pub spec fn share_a_row(rows: [Listing], a: Str, b: Str) -> Bool {
  any row in rows { row.spellings.has(a) and row.spellings.has(b) }
}

// Whether every name is there, with all that its rows list and nothing else.
pub spec fn are_joined(joined: [Listing], rows: [Listing]) -> Bool {
  (every row in rows {
    any listing in joined { listing.name == row.name }
  }) and every listing in joined { listing.joins(rows) }
}

pub spec fn Listing.joins(self, rows: [Listing]) -> Bool {
  every word: Text {
    @spellings.has(word) == has_spelling(rows, @name, word)
      and @genitives.has(word) == has_genitive(rows, @name, word)
  }
}

fn by_name(rows: [Listing]) -> Map<Text, Listing> {
  claim every row in rows { result.has(row.name) }
  claim every name, listing in result { listing.name == name and listing.joins(rows) }

  var names = Map<Text, Listing>()
  for done, row in rows {
    invariant every earlier in rows[..done] { names.has(earlier.name) }
    invariant every name, listing in names { listing.name == name }
    invariant every name: Text, spelling: Text {
      (names.get(name) is some(found) and found.spellings.has(spelling))
        == has_spelling(rows[..done], name, spelling)
    }

    invariant every name: Text, genitive: Text {
      (names.get(name) is some(found) and found.genitives.has(genitive))
        == has_genitive(rows[..done], name, genitive)
    }

    edit joined = names.get_or_insert(row.name, Listing { name: row.name })
    joined.spellings.add_all(row.spellings)
    joined.genitives.add_all(row.genitives)
  }

  names
}
