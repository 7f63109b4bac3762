// What the names file lists and when two names agree, stated for claims. None of this is built, and
// it's kept apart from the code that it checks so that one mistake can't change both.
part of names

// Whether each part that both names have is spelled alike, or listed as variants of one name.
// The start of a middle name, or of a spelling that it's listed with, counts as a variant of it.
pub spec fn NameForms.differ_only_by_variants(self, a: Name, b: Name) -> Bool {
  (a.first == b.first or @spellings.are_listed_together(a.first, b.first))
    and (if a.middle is some(ours) and b.middle is some(theirs) {
      shared = min(ours.size, theirs.size)
      ours.bytes[..shared] == theirs.bytes[..shared]
        or @bare_spellings.is_listed_with_start(ours, theirs)
        or @bare_spellings.is_listed_with_start(theirs, ours)
    } else {
      true
    })
    and if a.patronymic is some(ours) and b.patronymic is some(theirs) {
      ours.word == theirs.word
        or ours.stem == theirs.stem
        or @spellings.are_listed_together(ours.word, theirs.word)
        or @stems.are_listed_together(ours.stem, theirs.stem)
    } else {
      true
    }
}

// Whether one middle name is left out, or is the start of the other.
spec fn is_absent_or_start_of(middle: Text?, other: Text?) -> Bool {
  middle is none or (middle is some(start) and any rest: Text { other == start + rest })
}

// Whether two spellings of one name come to these, once their punctuation is left out.
spec fn are_bare_spellings(rows: [Listing], a: Str, b: Str) -> Bool {
  any row in rows { lists_bare(row, a) and is_bare_of_name(rows, row.name, b) }
}

spec fn is_bare_of_name(rows: [Listing], name: Str, letters: Str) -> Bool {
  any row in rows { row.name == name and lists_bare(row, letters) }
}

spec fn lists_bare(row: Listing, letters: Str) -> Bool {
  opaque
  any spelling in row.spellings { typed.bare(spelling) == letters }
}

// Whether what's listed on this row lets a patronymic begin with the stem.
spec fn gives_stem(row: Listing, stem: Str) -> Bool {
  gives_genitive(row, stem) or lists_whole(row, stem)
}

spec fn gives_genitive(row: Listing, stem: Str) -> Bool {
  opaque
  (any spelling in row.spellings { regular_stems(spelling).has(stem) })
    or any genitive in row.genitives { stem_of(genitive) == stem }
}

spec fn lists_whole(row: Listing, stem: Str) -> Bool {
  opaque
  (any spelling in row.spellings {
    has_stem(spelling, stem) and not is_variant_shortened_from(spelling, row.name)
  }) or any genitive in row.genitives { has_stem(genitive, stem) }
}

// Whether a variant is just the start of its name, and perhaps a period.
spec fn is_variant_shortened_from(variant: Str, name: Str) -> Bool {
  letters = if variant.ends_with(".") { variant.bytes[..variant.size - 1] } else { variant.bytes }
  variant != name and name.bytes.starts_with(letters)
}

// A whole last name may be listed in place of a spelling or a genitive. Sigurd isn't one.
spec fn has_stem(last_name: Str, stem: Str) -> Bool {
  cut_ending(last_name) is some((found, ending)) and found == stem and ending is not :bare_d
}

pub spec fn is_stem_of_name(rows: [Listing], name: Str, stem: Str) -> Bool {
  any row in rows { row.name == name and gives_stem(row, stem) }
}

pub spec fn are_stems_of_one_name(rows: [Listing], a: Str, b: Str) -> Bool {
  any row in rows { gives_stem(row, a) and is_stem_of_name(rows, row.name, b) }
}

// Whether the stem belongs to a name that's listed with this spelling.
pub spec fn is_stem_of_spelling(rows: [Listing], spelling: Str, stem: Str) -> Bool {
  any row in rows {
    row.spellings.has(spelling) and is_stem_of_name(rows, row.name, stem)
  }
}

// Whether a last name that's listed whole fits a parent who has the regular genitive `own`. It does
// if it's listed with the last name that `own` makes. It also does if it's listed for a name that
// shares `own`, unless it just spells out one of that name's genitives.
spec fn leads_to_whole(rows: [Listing], own: Str, stem: Str) -> Bool {
  opaque
  any row in rows {
    lists_whole(row, stem)
      and (is_whole_of_name(rows, row.name, own)
        or (is_genitive_of_name(rows, row.name, own)
          and not is_genitive_of_name(rows, row.name, stem)))
  }
}

spec fn is_whole_of_name(rows: [Listing], name: Str, stem: Str) -> Bool {
  any row in rows { row.name == name and lists_whole(row, stem) }
}

spec fn is_genitive_of_name(rows: [Listing], name: Str, stem: Str) -> Bool {
  any row in rows { row.name == name and gives_genitive(row, stem) }
}

spec fn row_leads_to_whole(row: Listing, own: Str, stem: Str) -> Bool {
  lists_whole(row, stem)
    and (lists_whole(row, own) or (gives_genitive(row, own) and not gives_genitive(row, stem)))
}

spec fn declines(row: Listing, spelling: Str) -> Bool {
  not row.genitives.is_empty() and row.spellings.has(spelling)
}

spec fn are_stems_of_one_row(rows: [Listing], a: Str, b: Str) -> Bool {
  any row in rows { gives_stem(row, a) and gives_stem(row, b) }
}
