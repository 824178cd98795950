// What a report amounts to. The headline is chosen by this.
import ./entry { Building, Entry, Meters, Percent, Status, is_high, is_valid_low }
import ./ring { Probe, all_probes }
import ./round { Report, Round }
import ./stretch { Stretch }

pub type Finding = not_started | quiet_so_far | quiet_with_gaps | all_clear | unbounded | bounded

pub fn finding(report: Report) -> Finding {
  if not report.stretches.is_empty() {
    return if report.stretches.all(stretch => report.is_bounded(stretch)) {
      :bounded
    } else {
      :unbounded
    }
  }

  if report.entries.all(entry => entry.status() == :unread) { return :not_started }
  if report.entries.any(entry => entry.status() == :unread) { return :quiet_so_far }
  if report.entries.any(entry => entry.status() is (:flooded | :skipped)) {
    return :quiet_with_gaps
  }

  :all_clear
}

pub proof fn bounded_exactly_when_every_end_is_closed(round: Round) {
  claim (finding(round.report()) == :bounded)
    == (round.typed.any(is_high) and every stretch in round.report().stretches {
      is_valid_low(round.typed[stretch.before()]) and is_valid_low(round.typed[stretch.after()])
    })

  // Without this, the proof takes a long search.
  only_a_high_reading_makes_a_stretch(round)
}

// This goes by all that was typed, so no correction can hide a flood behind an all-clear.
pub proof fn no_false_all_clear(round: Round) {
  claim (finding(round.report()) == :all_clear) == every entry in round.typed {
    entry.access == :sampled
      and entry.water != :flooded
      and entry.methane is some(percent)
      and percent <= 1.0
  }

  // Without this, the proof takes a long search.
  only_a_high_reading_makes_a_stretch(round)
}

proof fn only_a_high_reading_makes_a_stretch(round: Round) {
  claim round.report().stretches.is_empty() == not round.typed.any(is_high)
}

pub fn probes_with(report: Report, status: Status) -> List<Probe> {
  all_probes.filter(probe => report.status(probe) == status)
}

pub data Peak { probe: Probe, percent: Percent }

pub spec fn was_read(entry: Entry, percent: Percent) -> Bool {
  entry.methane == percent or entry.repeat == percent
}

pub spec fn read_above(entry: Entry, percent: Percent) -> Bool {
  (entry.methane is some(first) and first > percent)
    or (entry.repeat is some(repeat) and repeat > percent)
}

// The highest reading at any of these probes, counting repeats. A tie goes to the lower probe
// number, however they're listed.
pub fn peak(report: Report, probes: [Probe]) -> Peak? {
  claim if result is some(top) {
    probes.has(top.probe) and was_read(report.entries[top.probe], top.percent)
  }

  claim every probe in probes {
    if report.entries[probe].methane is not none {
      result is some(top)
        and not read_above(report.entries[probe], top.percent)
        and if was_read(report.entries[probe], top.percent) { top.probe <= probe }
    }
  }

  probes
    .filter_map(probe => Peak { probe, percent: try report.entries[probe].highest() })
    .max_by(it => (it.percent, -it.probe))
}

// A stretch's highest reading was taken in it, and no reading or repeat there is higher.
pub fn stretch_peak(report: Report, stretch: Stretch) -> Peak {
  require report.stretches.has(stretch)
  claim stretch.has(result.probe) and was_read(report.entries[result.probe], result.percent)
  claim every probe: Probe {
    if stretch.has(probe) { not read_above(report.entries[probe], result.percent) }
  }

  claim every probe: Probe {
    if stretch.has(probe) and was_read(report.entries[probe], result.percent) {
      result.probe <= probe
    }
  }

  peak(report, stretch.probes()) else panic("a stretch has a high reading")
}

pub data Neighbor { probe: Probe, building: Building, meters: Meters }

// The building by a probe, if it has been paced out.
fn neighbor_at(report: Report, probe: Probe) -> Neighbor? {
  entry = report.entries[probe]
  Neighbor { probe, building: try entry.building, meters: try entry.distance }
}

// The building that's nearest to a high reading, of those that have been paced out. A tie goes to
// the lower probe number, however they're listed.
pub fn nearest_building(report: Report, probes: [Probe]) -> Neighbor? {
  claim if result is some(found) {
    probes.has(found.probe) and neighbor_at(report, found.probe) == found
  }

  claim every probe in probes {
    if neighbor_at(report, probe) is some(other) {
      result is some(found)
        and found.meters <= other.meters
        and if found.meters == other.meters { found.probe <= probe }
    }
  }

  probes.filter_map(probe => neighbor_at(report, probe)).min_by(it => (it.meters, it.probe))
}

// A building with a distance may be named if its stretch is open, or if every stretch is bounded.
spec fn may_be_named(report: Report, probe: Probe) -> Bool {
  report.entries[probe].building is not none
    and report.entries[probe].distance is not none
    and ((every stretch in report.stretches { report.is_bounded(stretch) })
      or any stretch in report.stretches { stretch.has(probe) and not report.is_bounded(stretch) })
}

// The building that the headline names. While any stretch is open, the headline is about those.
pub fn headline_building(report: Report) -> Neighbor? {
  claim if result is some(named) {
    may_be_named(report, named.probe)
      and report.entries[named.probe].building == named.building
      and report.entries[named.probe].distance == named.meters
  }

  // It's the nearest that may be named, and a tie goes to the lower probe number.
  claim every other: Probe {
    if may_be_named(report, other) and report.entries[other].distance is some(meters) {
      result is some(named)
        and (named.meters < meters or (named.meters == meters and named.probe <= other))
    }
  }

  open = report.stretches.filter(stretch => not report.is_bounded(stretch))
  probes = all_probes.filter(probe => open.is_empty() or open.any(stretch => stretch.has(probe)))
  prove every probe: Probe { all_probes.has(probe) }

  prove every probe: Probe {
    if may_be_named(report, probe) { probes.has(probe) }
  }

  prove every probe in probes {
    if neighbor_at(report, probe) is not none { may_be_named(report, probe) }
  }

  nearest_building(report, probes)
}

// Nobody is sent to the wrong part of the fence: the finding is true of the stretch beside the
// building that's named.
pub proof fn the_finding_is_true_beside_its_building(round: Round) {
  spec report = round.report()

  claim if headline_building(report) is some(named) {
    report.stretches.any(stretch => stretch.has(named.probe))
      and every stretch in report.stretches {
        if stretch.has(named.probe) {
          finding(report)
            == if report.is_bounded(stretch) { Finding.bounded } else { Finding.unbounded }
        }
      }
  }
}
