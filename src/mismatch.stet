// Finds what's wrong with an entry's sightings, but is too little to split it.
import ./farm { Entry }
import ./fusion { Clash }
import ./grouping
import ./sightings { Criteria, Sighting }

pub data Mismatch {
  entry: Entry,
  clashes: List<Clash>,
  misnamed: List<Sighting>,  // those whose name isn't the one in the register
}

// Whether all that it reports is so. A listed variant is neither a clash nor another name.
pub spec fn Mismatch.is_founded(self, criteria: Criteria) -> Bool {
  opaque
  (@clashes.size > 0 or @misnamed.size > 0)
    and (every clash in @clashes {
      clash.is_between(@entry.sightings, @entry.sightings, criteria)
    })
    and every seen: Sighting { @misnamed.has(seen) == is_misnamed(seen, @entry, criteria) }
}

spec fn is_misnamed(seen: Sighting, entry: Entry, criteria: Criteria) -> Bool {
  entry.sightings.has(seen) and not criteria.forms.differ_only_by_variants(entry.name, seen.name)
}

pub spec fn is_called_for(entry: Entry, is_split: Bool, criteria: Criteria) -> Bool {
  opaque
  (any seen in entry.sightings { is_misnamed(seen, entry, criteria) })
    or not (is_split or grouping.all_allowed(entry.sightings, entry.sightings, criteria))
}

// The clashes of an entry that `is_split` are left out, since its groups already show them.
pub fn find(entry: Entry, is_split: Bool, criteria: Criteria) -> Mismatch? {
  claim (result is not none) == is_called_for(entry, is_split, criteria)
  claim if result is some(found) { found.entry == entry and found.is_founded(criteria) }

  clashes = if is_split { [] } else { clashes_among(entry.sightings, criteria) }
  misnamed = misnamed_in(entry, criteria)
  if clashes.is_empty() and misnamed.is_empty() { return none }
  Mismatch { entry, clashes, misnamed }
}

// Returns enough clashes to cite every sighting that's in one, without listing every pair.
fn clashes_among(seen: [Sighting], criteria: Criteria) -> List<Clash> {
  claim every clash in result { clash.is_between(seen, seen, criteria) }
  claim result.is_empty() == grouping.all_allowed(seen, seen, criteria)

  var clashes = List<Clash>(), cited = Set<Size>()
  for done, first in seen {
    invariant if clashes.is_empty() {
      cited.is_empty() and grouping.all_allowed(seen[..done], seen, criteria)
    }

    if cited.has(first.line) { continue }
    for second in seen {
      conflict = criteria.conflict(first, second) else continue
      clashes.push(Clash { first, second, conflict })
      cited.add(second.line)
      break
    }
  }

  clashes
}

fn misnamed_in(entry: Entry, criteria: Criteria) -> List<Sighting> {
  // A variant of the register's spelling isn't another name.
  claim every seen: Sighting { result.has(seen) == is_misnamed(seen, entry, criteria) }

  entry.sightings.filter(sighting => not criteria.forms.agree(entry.name, sighting.name))
}
