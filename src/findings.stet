// Runs every check on a farm.
import ./ancestry { Loops }
import ./farm { Farm }
import ./fusion { Fusion }
import ./mismatch { Mismatch }
import ./parents { Doubt, Link }
import ./sightings { Criteria }

// Each list is in the order of the register.
pub data Findings {
  fusions: List<Fusion> = [],
  mismatches: List<Mismatch> = [],
  doubts: List<Doubt> = [],
  unchecked: List<Link> = [],  // fathers whose genitive has to be listed
}

pub fn of(farm: Farm, criteria: Criteria) -> Findings {
  links = parents.links(farm)
  links_by_parent = links.group_by(link => link.parent.id)

  var found = Findings {}
  for id, entry in farm.entries {
    fused = fusion.find(entry, links_by_parent.get(id) else [], criteria)
    mismatched = mismatch.find(entry, fused is not none, criteria)
    if fused is some(finding) { found.fusions.push(finding) }
    if mismatched is some(finding) { found.mismatches.push(finding) }
  }

  loops = Loops(farm)
  for link in links {
    if link.doubt(farm, loops, criteria) is some(doubt) { found.doubts.push(doubt) }
    if link.needs_genitive(farm, criteria.forms) { found.unchecked.push(link) }
  }

  found
}

pub fn Findings.are_clean(self) -> Bool {
  @fusions.is_empty() and @mismatches.is_empty() and @doubts.is_empty() and @unchecked.is_empty()
}
