// Lemmas for the claims about name forms.
part of names

// Joining a name's rows neither adds a stem nor loses one.
proof fn joining_keeps_stems(joined: [Listing], rows: [Listing]) {
  require listings.are_joined(joined, rows)
  claim every a: Text, b: Text {
    are_stems_of_one_row(joined, a, b) == are_stems_of_one_name(rows, a, b)
  }

  prove every listing in joined {
    every stem: Text {
      gives_stem(listing, stem) == is_stem_of_name(rows, listing.name, stem)
    }
  }

  prove every a: Text, b: Text {
    if are_stems_of_one_row(joined, a, b) { are_stems_of_one_name(rows, a, b) }
  } by {
    if joined.first_where(row => gives_stem(row, a) and gives_stem(row, b)) is some(listing) {
      prove is_stem_of_name(rows, listing.name, a) and is_stem_of_name(rows, listing.name, b)
    }
  }

  prove every a: Text, b: Text {
    if are_stems_of_one_name(rows, a, b) { are_stems_of_one_row(joined, a, b) }
  } by {
    if rows.first_where(row => gives_stem(row, a) and is_stem_of_name(rows, row.name, b))
        is some(row) {
      if joined.first_where(listing => listing.name == row.name) is some(listing) {
        prove is_stem_of_name(rows, listing.name, a) and is_stem_of_name(rows, listing.name, b)
        prove gives_stem(listing, a) and gives_stem(listing, b)
      }
    }
  }
}

proof fn genitives_are_stems(rows: [Listing], name: Str) {
  claim every genitive: Text {
    if has_genitive(rows, name, genitive) { is_stem_of_name(rows, name, stem_of(genitive)) }
  }

  claim every spelling: Text, stem: Text {
    if has_spelling(rows, name, spelling) and regular_stems(spelling).has(stem) {
      is_stem_of_name(rows, name, stem)
    }
  }
}

// Any spelling of a name has a regular stem, which is listed with all of that name's other stems.
proof fn stems_lead_to_parent(
  forms: NameForms,
  rows: [Listing],
  name: Str,
  parent: Name,
  last: Patronymic,
) {
  require every a: Text, b: Text {
    forms.stems.are_listed_together(a, b) == are_stems_of_one_name(rows, a, b)
  }

  require has_spelling(rows, name, parent.first), is_stem_of_name(rows, name, last.stem)
  claim forms.derives(last, parent)

  genitives_are_stems(rows, name)
}

proof fn joining_keeps_genitives(joined: [Listing], rows: [Listing]) {
  require listings.are_joined(joined, rows)
  claim every spelling: Text {
    (any listing in joined { declines(listing, spelling) }) == any row in rows {
      not row.genitives.is_empty() and has_spelling(rows, row.name, spelling)
    }
  }

  prove every listing in joined {
    (not listing.genitives.is_empty())
      == any row in rows { row.name == listing.name and not row.genitives.is_empty() }
  }
}
