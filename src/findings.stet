// Runs every check on a farm.
import ./farm { Farm }
import ./fusion { Fusion }
import ./sightings { Criteria }

// Each list is in the order of the register.
pub data Findings { fusions: List<Fusion> }

pub fn of(farm: Farm, criteria: Criteria) -> Findings {
  Findings { fusions: farm.entries.filter_map((_, entry) => fusion.find(entry, criteria)) }
}

pub fn Findings.are_clean(self) -> Bool { @fusions.is_empty() }
