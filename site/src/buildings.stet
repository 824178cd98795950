// The nearest building to the gas, for a paragraph or the headline to name.
import ./entry { Building, Meters }
import ./finding { Finding, finding }
import ./ring { Probe, all_probes }
import ./round { Report, Round }

pub data Neighbor { probe: Probe, building: Building, meters: Meters }

// The building by a probe, if it has been paced out.
fn neighbor_at(report: Report, probe: Probe) -> Neighbor? {
  entry = report.entries[probe]
  Neighbor { probe, building: try entry.building, meters: try entry.distance }
}

// The building that's nearest to a high reading, of those that have been paced out. A tie goes to
// the lower probe number, however they're listed.
pub fn nearest_building(report: Report, probes: [Probe]) -> Neighbor? {
  claim if result is some(found) {
    probes.has(found.probe) and neighbor_at(report, found.probe) == found
  }

  claim every probe in probes {
    if neighbor_at(report, probe) is some(other) {
      result is some(found)
        and found.meters <= other.meters
        and if found.meters == other.meters { found.probe <= probe }
    }
  }

  probes.filter_map(probe => neighbor_at(report, probe)).min_by(it => (it.meters, it.probe))
}

// A building with a distance may be named if its stretch is open, or if every stretch is bounded.
spec fn may_be_named(report: Report, probe: Probe) -> Bool {
  report.entries[probe].building is not none
    and report.entries[probe].distance is not none
    and ((every stretch in report.stretches { report.is_bounded(stretch) })
      or any stretch in report.stretches { stretch.has(probe) and not report.is_bounded(stretch) })
}

// The building that the headline names. While any stretch is open, the headline is about those.
pub fn headline_building(report: Report) -> Neighbor? {
  claim if result is some(named) {
    may_be_named(report, named.probe)
      and report.entries[named.probe].building == named.building
      and report.entries[named.probe].distance == named.meters
  }

  // It's the nearest that may be named, and a tie goes to the lower probe number.
  claim every other: Probe {
    if may_be_named(report, other) and report.entries[other].distance is some(meters) {
      result is some(named)
        and (named.meters < meters or (named.meters == meters and named.probe <= other))
    }
  }

  open = report.stretches.filter(stretch => not report.is_bounded(stretch))
  probes = all_probes.filter(probe => open.is_empty() or open.any(stretch => stretch.has(probe)))
  prove every probe: Probe { all_probes.has(probe) }

  prove every probe: Probe {
    if may_be_named(report, probe) { probes.has(probe) }
  }

  prove every probe in probes {
    if neighbor_at(report, probe) is not none { may_be_named(report, probe) }
  }

  nearest_building(report, probes)
}

// Nobody is sent to the wrong part of the fence: the finding is true of the stretch beside the
// building that's named.
pub proof fn the_finding_is_true_beside_its_building(round: Round) {
  spec report = round.report()

  claim if headline_building(report) is some(named) {
    report.stretches.any(stretch => stretch.has(named.probe))
      and every stretch in report.stretches {
        if stretch.has(named.probe) {
          finding(report)
            == if report.is_bounded(stretch) { Finding.bounded } else { Finding.unbounded }
        }
      }
  }
}
