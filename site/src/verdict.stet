// Whether one stretch is bounded, and which of its ends are closed. The paragraphs, the report and
// the drawings all go by these.
import ./entry { is_valid_low }
import ./ring { Probe }
import ./round { Report }
import ./stretch { Stretch }

pub fn verdict(report: Report, stretch: Stretch) -> Text {
  claim result == if report.closes_both_ends(stretch) { "Bounded" } else { "Not bounded" }

  if report.is_bounded(stretch) { "Bounded" } else { "Not bounded" }
}

pub spec fn is_end(report: Report, probe: Probe) -> Bool {
  any stretch in report.stretches {
    not stretch.is_whole_ring() and (stretch.before() == probe or stretch.after() == probe)
  }
}

pub fn is_closed_end(report: Report, probe: Probe) -> Bool {
  claim result == (is_end(report, probe) and is_valid_low(report.entries[probe]))

  report.status(probe) == :sound_low and report.is_reached(probe)
}
