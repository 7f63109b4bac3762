// Runs every check on a farm.
import ./ancestry { Loops }
import ./farm { Entry, Farm }
import ./fusion { Fusion }
import ./grounds
import ./grouping
import ./mismatch { Mismatch }
import ./parents { Doubt, Link }
import ./rulings { Ruling, Tally }
import ./sightings { Criteria }
import ./slips

// Each list is in the order of the register.
pub data Findings {
  fusions: List<Fusion> = [],
  mismatches: List<Mismatch> = [],
  doubts: List<Doubt> = [],
  unchecked: List<Link> = [],  // fathers whose genitive has to be listed
  tally: Tally?,               // none if there's no file of rulings
}

// `tally` is from applying the rulings to this farm.
pub fn of(farm: Farm, take tally: Tally?, criteria: Criteria) -> Findings {
  // An entry is reported as fused just if two of its ages conflict, and then with sound groups,
  // all of its children and all of its possible slips.
  claim every fused in result.fusions { is_sound(fused, farm, criteria) }

  // Its other conflicts are reported too, and none is made up.
  claim every each in result.mismatches {
    each.is_founded(criteria) and is_registered(each.entry, farm)
  }

  claim every _, entry in farm.entries {
    is_reported(entry, result.fusions, result.mismatches, criteria)
  }

  // Each doubt is about a recorded parent, and gives exactly the reasons that hold.
  claim every doubt in result.doubts { is_founded(doubt, farm, criteria) }

  // A parent who isn't doubted has been confirmed, or has given no reason to be.
  claim every link: Link {
    if grounds.is_recorded(link, farm) { is_judged(link, result.doubts, farm, criteria) }
  }

  // A last name that comes from either recorded parent is never held against a parent.
  claim every doubt in result.doubts {
    every reason in doubt.reasons {
      not grounds.blames_own_name(reason, doubt.link, farm, criteria.forms)
    }
  }

  // A last name that can't be checked is never passed over in silence, unless the father is
  // confirmed.
  claim every link: Link {
    result.unchecked.has(link)
      == (grounds.is_recorded(link, farm) and grounds.is_unchecked(link, farm, criteria.forms))
  }

  // The rulings that match nothing are passed on.
  claim result.tally == tally

  links = parents.links(farm)
  links_by_parent = links.group_by(link => link.parent.id)

  var found = Findings { tally }
  for _, entry in farm.entries {
    invariant every each in found.fusions { is_sound(each, farm, criteria) }
    invariant every each in found.mismatches {
      each.is_founded(criteria) and is_registered(each.entry, farm)
    }

    invariant every id, other in farm.entries {
      _rest.has(id) or is_reported(other, found.fusions, found.mismatches, criteria)
    }

    children = links_by_parent.get(entry.id) else []
    prove every link: Link {
      children.has(link) == (links.has(link) and link.parent.id == entry.id)
    }

    fused = fusion.find(entry, children, criteria)
    mismatched = mismatch.find(entry, fused is not none, criteria)
    if fused is some(finding) { found.fusions.push(finding) }
    if mismatched is some(finding) { found.mismatches.push(finding) }
  }

  loops = Loops(farm)
  for done, link in links {
    invariant every doubt in found.doubts { is_founded(doubt, farm, criteria) }
    invariant every earlier in links[..done] { is_judged(earlier, found.doubts, farm, criteria) }
    invariant every other: Link {
      found.unchecked.has(other)
        == (links[..done].has(other) and grounds.is_unchecked(other, farm, criteria.forms))
    }

    if link.doubt(farm, loops, criteria) is some(doubt) { found.doubts.push(doubt) }
    if link.needs_genitive(farm, criteria.forms) { found.unchecked.push(link) }
  }

  found
}

spec fn is_registered(entry: Entry, farm: Farm) -> Bool {
  any _, each in farm.entries { each == entry }
}

spec fn is_sound(fused: Fusion, farm: Farm, criteria: Criteria) -> Bool {
  is_registered(fused.entry, farm)
    and fusion.has_age_conflict(fused.entry, criteria.tolerance)
    and grouping.is_split_of(fused.people, fused.entry.sightings, criteria)
    and slips.are_all_among(fused.slips, fused.entry.sightings, criteria)
    and every link: Link {
      fused.children.has(link)
        == (grounds.is_recorded(link, farm) and link.parent.id == fused.entry.id)
    }
}

spec fn is_reported(
  entry: Entry,
  fusions: [Fusion],
  mismatches: [Mismatch],
  criteria: Criteria,
) -> Bool {
  is_split = fusion.has_age_conflict(entry, criteria.tolerance)
  (if is_split {
    any fused in fusions { fused.entry == entry }
  })
    and if mismatch.is_called_for(entry, is_split, criteria) {
      any each in mismatches { each.entry == entry }
    }
}

spec fn is_founded(doubt: Doubt, farm: Farm, criteria: Criteria) -> Bool {
  grounds.is_recorded(doubt.link, farm)
    and doubt.reasons.size > 0
    and grounds.are_the_reasons(doubt.reasons, doubt.link, farm, criteria)
}

spec fn is_judged(link: Link, doubts: [Doubt], farm: Farm, criteria: Criteria) -> Bool {
  grounds.are_the_reasons([], link, farm, criteria) or any doubt in doubts { doubt.link == link }
}

pub fn Findings.unmatched_rulings(self) -> [Ruling] {
  if @tally is some(counted) { counted.unmatched } else { [] }
}

pub fn Findings.are_clean(self) -> Bool {
  @fusions.is_empty()
    and @mismatches.is_empty()
    and @doubts.is_empty()
    and @unchecked.is_empty()
    and @unmatched_rulings().is_empty()
}
