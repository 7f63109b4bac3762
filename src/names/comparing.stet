// Says whether two names may be one person's, and whether a last name comes from a parent's name.
part of names

// Whether one person could have been written down under both names.
pub fn NameForms.agree(self, a: Name, b: Name) -> Bool {
  claim result == @differ_only_by_variants(a, b)

  // A middle name never conflicts with its own initial, or with a name that has none.
  claim if is_absent_or_start_of(a.middle?.value, b.middle?.value)
      or is_absent_or_start_of(b.middle?.value, a.middle?.value) {
    result == @differ_only_by_variants(Name { ..a, middle: none }, Name { ..b, middle: none })
  }

  if not (@share_first_name(a, b) and @middle_names_agree(a, b)) { return false }
  ours = a.patronymic else return true
  theirs = b.patronymic else return true
  @stems.are_one_name(ours.stem, theirs.stem) or @spellings.are_one_name(ours.word, theirs.word)
}

pub fn NameForms.share_first_name(self, a: Name, b: Name) -> Bool {
  @spellings.are_one_name(a.first, b.first)
}

// A middle name may be left out, or be in any listed spelling, whole or shortened as to an initial.
pub fn NameForms.middle_names_agree(self, a: Name, b: Name) -> Bool {
  ours = a.middle else return true
  theirs = b.middle else return true
  @middle_name_starts_with(ours, theirs) or @middle_name_starts_with(theirs, ours)
}

// Whether the middle name has this start, as it's written or in a spelling that it's listed with.
fn NameForms.middle_name_starts_with(self, middle: Str, start: Str) -> Bool {
  middle.starts_with(start) or @bare_spellings.has_start(middle, start)
}

// A middle name that's listed never conflicts with another spelling of that name, or with the start
// of one, however they're spread over its rows.
pub proof fn listed_middle_names_agree(
  rows: [Listing],
  a: Name,
  b: Name,
  ours: Text,
  theirs: Text,
) {
  require spell_one_name(rows, ours, theirs)
  require a.middle is some(first) and first.value == typed.bare(ours)
  require b.middle is some(second) and typed.bare(theirs).starts_with(second.value)
  claim NameForms(rows).middle_names_agree(a, b) and NameForms(rows).middle_names_agree(b, a)

  prove are_bare_spellings(rows, typed.bare(ours), typed.bare(theirs))
}

// Whether a last name is made from this parent's first name.
pub fn NameForms.derives(self, last: Patronymic, parent: Name) -> Bool {
  claim result
    == (@stems_by_spelling.is_filed(parent.first, last.stem)
      or any own in regular_stems(parent.first) {
        own == last.stem or @whole_by_stem.is_filed(own, last.stem)
      })

  @stems_by_spelling.has(parent.first, last.stem)
    or regular_stems(parent.first)
      .any(own => own == last.stem or @whole_by_stem.has(own, last.stem))
}

// Whether any genitive is listed for this person's first name.
pub fn NameForms.knows_a_genitive_of(self, name: Name) -> Bool { @with_genitive.has(name.first) }
