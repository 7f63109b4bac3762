// Indexes the rows of the names file, so that spellings and patronymics can be looked up.
part of names

pub fn NameForms.new(rows: [Listing]) -> NameForms {
  // Spellings of one name are variants however they're spread over its rows, and no others are.
  claim every a: Text, b: Text {
    result.spellings.are_listed_together(a, b) == spell_one_name(rows, a, b)
  }

  // That holds for middle names too, whose punctuation is left out.
  claim every a: Text, b: Text {
    result.bare_spellings.are_listed_together(a, b) == are_bare_spellings(rows, a, b)
  }

  // The genitives that begin a name's patronymics are variants in the same way.
  claim every a: Text, b: Text {
    result.stems.are_listed_together(a, b) == are_stems_of_one_name(rows, a, b)
  }

  // A regular genitive of any spelling of a parent's name is found to come from that parent.
  claim every parent: Name, spelling: Text, last: Patronymic {
    if spell_one_name(rows, parent.first, spelling) and regular_stems(spelling).has(last.stem) {
      result.derives(last, parent)
    }
  } by {
    if rows.first_where(
      row => row.spellings.has(parent.first) and has_spelling(rows, row.name, spelling)
    ) is some(row) {
      genitives_are_stems(rows, row.name)
      prove is_stem_of_spelling(rows, parent.first, last.stem)
    }
  }

  // So is a genitive that's listed for the name, on any of its rows.
  claim every parent: Name, name: Text, genitive: Text, last: Patronymic {
    if has_spelling(rows, name, parent.first)
        and has_genitive(rows, name, genitive)
        and last.stem == stem_of(genitive) {
      result.derives(last, parent)
    }
  } by {
    genitives_are_stems(rows, name)
    prove is_stem_of_spelling(rows, parent.first, last.stem)
  }

  // Nothing else is, but for a whole last name that's listed.
  claim every parent: Name, last: Patronymic {
    result.derives(last, parent)
      == (is_stem_of_spelling(rows, parent.first, last.stem)
        or any own in regular_stems(parent.first) {
          own == last.stem or leads_to_whole(rows, own, last.stem)
        })
  }

  // A last name never fits a parent by a genitive that only another name has.
  claim every parent: Name, last: Patronymic {
    if result.derives(last, parent) {
      regular_stems(parent.first).has(last.stem)
        or is_stem_of_spelling(rows, parent.first, last.stem)
        or any row in rows { lists_whole(row, last.stem) }
    }
  }

  // A genitive that's listed for a name counts for all of its spellings, and for no others.
  claim every person: Name {
    result.knows_a_genitive_of(person) == any row in rows {
      not row.genitives.is_empty() and has_spelling(rows, row.name, person.first)
    }
  }

  // A last name from a listed genitive agrees with every other last name from that name.
  claim every a: Name, b: Name, name: Text, genitive: Text {
    if result.share_first_name(a, b)
        and result.middle_names_agree(a, b)
        and has_genitive(rows, name, genitive)
        and a.patronymic is some(ours)
        and ours.stem == stem_of(genitive)
        and b.patronymic is some(theirs)
        and is_stem_of_name(rows, name, theirs.stem) {
      result.agree(a, b) and result.agree(b, a)
    }
  } by {
    genitives_are_stems(rows, name)
  }

  var forms = NameForms { spellings: Variants(), bare_spellings: Variants(), stems: Variants() }
  joined = listings.one_per_name(rows)
  for done, listing in joined {
    invariant every a: Text, b: Text {
      forms.spellings.are_listed_together(a, b) == share_a_row(joined[..done], a, b)
    }

    invariant every a: Text, b: Text {
      forms.bare_spellings.are_listed_together(a, b)
        == any row in joined[..done] { lists_bare(row, a) and lists_bare(row, b) }
    }

    invariant every a: Text, b: Text {
      forms.stems.are_listed_together(a, b) == are_stems_of_one_row(joined[..done], a, b)
    }

    invariant every spelling: Text, stem: Text {
      forms.stems_by_spelling.is_filed(spelling, stem)
        == any row in joined[..done] { row.spellings.has(spelling) and gives_stem(row, stem) }
    }

    invariant every own: Text, stem: Text {
      forms.whole_by_stem.is_filed(own, stem)
        == any row in joined[..done] { row_leads_to_whole(row, own, stem) }
    }

    invariant every spelling: Text {
      forms.with_genitive.has(spelling) == any row in joined[..done] { declines(row, spelling) }
    }

    forms.add(listing)
  }

  proof joining_keeps_bare_spellings(joined, rows)
  proof joining_keeps_stems(joined, rows)
  proof joining_keeps_genitives(joined, rows)
  proof joining_keeps_owners(joined, rows)
  proof joining_keeps_whole_names(joined, rows)
  forms
}

fn NameForms.add(edit self, name: Listing) {
  claim every a: Text, b: Text {
    @spellings.are_listed_together(a, b)
      == ((old @spellings).are_listed_together(a, b)
        or (name.spellings.has(a) and name.spellings.has(b)))
  }

  claim every a: Text, b: Text {
    @bare_spellings.are_listed_together(a, b)
      == ((old @bare_spellings).are_listed_together(a, b)
        or (lists_bare(name, a) and lists_bare(name, b)))
  }

  claim every a: Text, b: Text {
    @stems.are_listed_together(a, b)
      == ((old @stems).are_listed_together(a, b) or (gives_stem(name, a) and gives_stem(name, b)))
  }

  claim every spelling: Text {
    @with_genitive.has(spelling) == ((old @with_genitive).has(spelling) or declines(name, spelling))
  }

  claim every spelling: Text, stem: Text {
    @stems_by_spelling.is_filed(spelling, stem)
      == ((old @stems_by_spelling).is_filed(spelling, stem)
        or (name.spellings.has(spelling) and gives_stem(name, stem)))
  }

  claim every own: Text, stem: Text {
    @whole_by_stem.is_filed(own, stem)
      == ((old @whole_by_stem).is_filed(own, stem) or row_leads_to_whole(name, own, stem))
  }

  if not name.genitives.is_empty() { @with_genitive.add_all(name.spellings) }
  spellings = name.spellings.keys()
  declined = genitive_stems(name)
  whole = whole_stems(name)
  stems = declined + whole
  prove every stem: Text { stems.has(stem) == gives_stem(name, stem) }
  @spellings.add(spellings)
  @bare_spellings.add(spellings.map(typed.bare))
  @stems.add(stems)
  @stems_by_spelling.add(spellings, stems)
  @whole_by_stem.add(whole, whole)

  // Listing Steinsson for Steinn doesn't lend it to Steinar, who shares another of his genitives.
  @whole_by_stem.add(declined, whole.filter(stem => not declined.has(stem)))
}

// Each spelling brings its regular genitives, so that listing Arni beside Árni is enough to make
// Arnason a variant of Árnason.
fn genitive_stems(name: Listing) -> List<Text> {
  claim every stem: Text { result.has(stem) == gives_genitive(name, stem) }

  listed = name.genitives.keys().map(key => stem_of(key))
  regular = name.spellings.keys().flat_map(key => regular_stems(key))
  prove every stem: Text {
    listed.has(stem) == any key in name.genitives { stem_of(key) == stem }
  }

  listed + regular
}

fn whole_stems(name: Listing) -> List<Text> {
  claim every stem: Text { result.has(stem) == lists_whole(name, stem) }

  spellings = name.spellings.keys().filter(key => not is_short_variant(key, name.name))
  (spellings + name.genitives.keys()).filter_map(key => stem_if_whole(key))
}

// Under Halldór, "Halld." isn't Hallur's daughter. A key keeps a period only after s or d, so
// "Rósen." comes without one.
fn is_short_variant(key: Str, name: Str) -> Bool {
  key != name and name.starts_with(key.trim_suffix("."))
}

// Returns none unless the listed word is a whole last name. Many first names end in -d.
fn stem_if_whole(key: Str) -> Text? {
  (stem, ending) = try cut_ending(key)
  if ending is :bare_d { none } else { stem }
}
