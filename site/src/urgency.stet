// Which probes have gas that could ignite, where there may be a building.
import json { Json }
import ./entry { Building, Entry, Meters, Percent, is_high, read_above, read_at_least, was_read }
import ./ring { Probe, all_probes, label }
import ./round { Report }
import ./stretch { Stretch }

// A reading is urgent at this level, and not only above it.
const urgent_level: Percent = 5.0

// What the duty officer has to be told about an urgent probe. `percent` is its highest reading.
pub data Hazard { probe: Probe, percent: Percent, building: Building?, distance: Meters? }
pub Hazard is Json

// This says again what README.md means by urgent, without any of the code that decides it.
pub spec fn is_urgent(entry: Entry) -> Bool {
  is_high(entry) and read_at_least(entry, 5.0) and entry.building != :nothing
}

// This is none unless the probe is urgent.
pub fn hazard_at(report: Report, probe: Probe) -> Hazard? {
  spec shown = report.entries[probe]

  claim (result is not none) == is_urgent(shown)
  claim if result is some(hazard) {
    hazard.probe == probe
      and was_read(shown, hazard.percent)
      and not read_above(shown, hazard.percent)
      and hazard.building == shown.building
      and hazard.distance == shown.distance
  }

  entry = report.entries[probe]
  percent = try entry.highest()
  if entry.status() != :high or percent < urgent_level or entry.building == :nothing { return none }
  Hazard { probe, percent, building: entry.building, distance: entry.distance }
}

// The urgent probe that takes the headline.
pub fn worst_hazard(report: Report) -> Hazard? {
  claim if result is some(worst) { hazard_at(report, worst.probe) == worst }

  // It has the highest reading, and a tie goes to the lower probe number.
  claim every probe: Probe {
    if hazard_at(report, probe) is some(other) {
      result is some(worst)
        and worst.percent >= other.percent
        and if worst.percent == other.percent { worst.probe <= probe }
    }
  }

  all_probes.filter_map(probe => hazard_at(report, probe)).max_by(it => (it.percent, -it.probe))
}

pub fn has_urgent_probe(report: Report, stretch: Stretch) -> Bool {
  claim result == any probe: Probe { stretch.has(probe) and is_urgent(report.entries[probe]) }

  stretch.probes().any(probe => hazard_at(report, probe) is not none)
}

// The words that the headline and the alert share.
pub fn hazard_text(hazard: Hazard) -> Text {
  surroundings: Text = match (hazard.building, hazard.distance) {
    (none, _) => "with buildings not ruled out"
    (some(building), none) => "near a {building.name}"
    (some(building), some(meters)) => "{meters} m from a {building.name}"
  }

  "{hazard.percent}% methane at {label(hazard.probe)}, {surroundings}"
}
