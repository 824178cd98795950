// The highest reading among some probes, or in a stretch.
import ./entry { Percent, read_above, was_read }
import ./ring { Probe }
import ./round { Report }
import ./stretch { Stretch }

pub data Peak { probe: Probe, percent: Percent }

// The highest reading at any of these probes, counting repeats. A tie goes to the lower probe
// number, however they're listed.
pub fn peak(report: Report, probes: [Probe]) -> Peak? {
  claim if result is some(top) {
    probes.has(top.probe) and was_read(report.entries[top.probe], top.percent)
  }

  claim every probe in probes {
    if report.entries[probe].methane is not none {
      result is some(top)
        and not read_above(report.entries[probe], top.percent)
        and if was_read(report.entries[probe], top.percent) { top.probe <= probe }
    }
  }

  probes
    .filter_map(probe => Peak { probe, percent: try report.entries[probe].highest() })
    .max_by(it => (it.percent, -it.probe))
}

// A stretch's highest reading was taken in it, and no reading or repeat there is higher.
pub fn stretch_peak(report: Report, stretch: Stretch) -> Peak {
  require report.stretches.has(stretch)
  claim stretch.has(result.probe) and was_read(report.entries[result.probe], result.percent)
  claim every probe: Probe {
    if stretch.has(probe) { not read_above(report.entries[probe], result.percent) }
  }

  claim every probe: Probe {
    if stretch.has(probe) and was_read(report.entries[probe], result.percent) {
      result.probe <= probe
    }
  }

  peak(report, stretch.probes()) else panic("a stretch has a high reading")
}
