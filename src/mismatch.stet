// Finds what's wrong with an entry's sightings, but is too little to split it.
import ./farm { Entry }
import ./fusion { Clash }
import ./sightings { Criteria, Sighting }

pub data Mismatch {
  entry: Entry,
  clashes: List<Clash>,
  misnamed: List<Sighting>,  // those whose name isn't the one in the register
}

// The clashes of an entry that `is_split` are left out, since its groups already show them.
pub fn find(entry: Entry, is_split: Bool, criteria: Criteria) -> Mismatch? {
  clashes = if is_split { [] } else { clashes_among(entry.sightings, criteria) }
  misnamed = misnamed_in(entry, criteria)
  if clashes.is_empty() and misnamed.is_empty() { return none }
  Mismatch { entry, clashes, misnamed }
}

// Returns enough clashes to cite every sighting that's in one, without listing every pair.
fn clashes_among(seen: [Sighting], criteria: Criteria) -> List<Clash> {
  var clashes = List<Clash>(), cited = Set<Size>()
  for first in seen {
    if cited.has(first.line) { continue }
    for second in seen {
      conflict = criteria.conflict(first, second) else continue
      clashes.push(Clash { first, second, conflict })
      cited.add(second.line)
      break
    }
  }

  clashes
}

fn misnamed_in(entry: Entry, criteria: Criteria) -> List<Sighting> {
  // A variant of the register's spelling isn't another name.
  claim every sighting in result {
    not criteria.forms.differ_only_by_variants(entry.name, sighting.name)
  }

  entry.sightings.filter(sighting => not criteria.forms.agree(entry.name, sighting.name))
}
