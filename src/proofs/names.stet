// Lemmas for the claims about name forms.
part of names

// Joining a name's rows neither adds a stem nor loses one.
proof fn joining_keeps_stems(joined: [Listing], rows: [Listing]) {
  require listings.are_joined(joined, rows)
  claim every a: Text, b: Text {
    are_stems_of_one_row(joined, a, b) == are_stems_of_one_name(rows, a, b)
  }

  joining_keeps_kinds(joined, rows)
}

proof fn genitives_are_stems(rows: [Listing], name: Str) {
  claim every genitive: Text {
    if has_genitive(rows, name, genitive) { is_stem_of_name(rows, name, stem_of(genitive)) }
  }

  claim every spelling: Text, stem: Text {
    if has_spelling(rows, name, spelling) and regular_stems(spelling).has(stem) {
      is_stem_of_name(rows, name, stem)
    }
  }
}

// After joining, a stem still comes from a genitive, or from a whole last name, just if it did.
proof fn joining_keeps_kinds(joined: [Listing], rows: [Listing]) {
  require listings.are_joined(joined, rows)
  claim every listing in joined {
    every stem: Text {
      lists_whole(listing, stem) == is_whole_of_name(rows, listing.name, stem)
    }
  }

  claim every listing in joined {
    every stem: Text {
      gives_genitive(listing, stem) == is_genitive_of_name(rows, listing.name, stem)
    }
  }

  claim every listing in joined {
    every stem: Text {
      gives_stem(listing, stem) == is_stem_of_name(rows, listing.name, stem)
    }
  }
}

// Each spelling still has the stems of its own names, and no others.
proof fn joining_keeps_owners(joined: [Listing], rows: [Listing]) {
  require listings.are_joined(joined, rows)
  claim every spelling: Text, stem: Text {
    (any row in joined { row.spellings.has(spelling) and gives_stem(row, stem) })
      == is_stem_of_spelling(rows, spelling, stem)
  }

  joining_keeps_kinds(joined, rows)
}

proof fn joining_keeps_whole_names(joined: [Listing], rows: [Listing]) {
  require listings.are_joined(joined, rows)
  claim every own: Text, stem: Text {
    (any row in joined { row_leads_to_whole(row, own, stem) }) == leads_to_whole(rows, own, stem)
  }

  joining_keeps_kinds(joined, rows)
}

proof fn joining_keeps_genitives(joined: [Listing], rows: [Listing]) {
  require listings.are_joined(joined, rows)
  claim every spelling: Text {
    (any listing in joined { declines(listing, spelling) }) == any row in rows {
      not row.genitives.is_empty() and has_spelling(rows, row.name, spelling)
    }
  }

  prove every listing in joined {
    (not listing.genitives.is_empty())
      == any row in rows { row.name == listing.name and not row.genitives.is_empty() }
  }
}

proof fn joining_keeps_bare_spellings(joined: [Listing], rows: [Listing]) {
  require listings.are_joined(joined, rows)
  claim every a: Text, b: Text {
    (any row in joined { lists_bare(row, a) and lists_bare(row, b) })
      == are_bare_spellings(rows, a, b)
  }

  prove every listing in joined {
    every letters: Text {
      lists_bare(listing, letters) == is_bare_of_name(rows, listing.name, letters)
    }
  }
}
