// What a report amounts to. The headline is chosen by this.
import ./entry { Building, Meters, Percent, Status }
import ./ring { Probe, all_probes }
import ./round { Report, Round, is_high, is_valid_low }

pub type Finding = not_started | quiet_so_far | quiet_with_gaps | all_clear | unbounded | bounded

pub fn finding(report: Report) -> Finding {
  if not report.stretches.is_empty() {
    return if report.stretches.all(stretch => report.is_bounded(stretch)) {
      :bounded
    } else {
      :unbounded
    }
  }

  if report.entries.all(entry => entry.status() == :unread) { return :not_started }
  if report.entries.any(entry => entry.status() == :unread) { return :quiet_so_far }
  if report.entries.any(entry => entry.status() is (:flooded | :skipped)) {
    return :quiet_with_gaps
  }

  :all_clear
}

pub proof fn bounded_exactly_when_every_end_is_closed(round: Round) {
  claim (finding(round.report()) == :bounded)
    == (round.typed.any(is_high) and every stretch in round.report().stretches {
      is_valid_low(round.typed[stretch.before()]) and is_valid_low(round.typed[stretch.after()])
    })
}

// This goes by all that was typed, so no correction can hide a flood behind an all-clear.
pub proof fn no_false_all_clear(round: Round) {
  claim (finding(round.report()) == :all_clear) == every entry in round.typed {
    entry.access == :sampled
      and entry.water != :flooded
      and entry.methane is some(percent)
      and percent <= 1.0
  }
}

pub fn probes_with(report: Report, status: Status) -> List<Probe> {
  all_probes.filter(probe => report.status(probe) == status)
}

pub data Peak { probe: Probe, percent: Percent }

// The highest reading at any of these probes, counting repeats.
pub fn peak(report: Report, probes: [Probe]) -> Peak? {
  probes
    .filter_map(probe => Peak { probe, percent: try report.entries[probe].highest() })
    .max_by(it => it.percent)
}

pub data Neighbor { probe: Probe, building: Building, meters: Meters }

// The building that's nearest to a high reading, of those that have been paced out.
pub fn nearest_building(report: Report, probes: [Probe]) -> Neighbor? {
  probes
    .filter_map(probe => {
      entry = report.entries[probe]
      Neighbor { probe, building: try entry.building, meters: try entry.distance }
    })
    .min_by(it => it.meters)
}
