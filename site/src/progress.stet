// The line above the headline, which says whether she's done.
import ./calls { Call, needs_a_call, unreported }
import ./entry { Percent, is_high, was_read }
import ./ring { Probe, all_probes, probe_count }
import ./round { Report, Round }
import ./route { is_finished }

// A stretch can be bounded while other probes are still unread, so this goes above the headline.
pub fn progress(report: Report, calls: [Call]) -> Text {
  spec is_walked = every probe: Probe { is_finished(report, probe) }
  spec is_call_due = any probe: Probe { needs_a_call(report, calls, probe) }

  claim (result == "Round complete") == (is_walked and not is_call_due)
  claim (result == "All 12 probes finished · call still due") == (is_walked and is_call_due)
  claim result.starts_with("Round in progress") == not is_walked

  finished = finished_count(report)
  if finished < probe_count {
    return "Round in progress · {finished} of {probe_count} probes finished"
  }

  if unreported(report, calls).is_empty() { return "Round complete" }
  "All {probe_count} probes finished · call still due"
}

fn finished_count(report: Report) -> Int {
  claim (result >= probe_count) == every probe: Probe { is_finished(report, probe) }

  all_probes.count(probe => is_finished(report, probe))
}

// She's never told that she's done while gas that could ignite may be near a building, unless the
// duty officer has heard of at least that much at that probe. This goes by what she typed.
pub proof fn no_round_ends_with_gas_untold(
  round: Round,
  calls: [Call],
  probe: Probe,
  percent: Percent,
) {
  spec typed = round.typed[probe]

  require progress(round.report(), calls) == "Round complete"

  claim if is_high(typed)
      and was_read(typed, percent)
      and percent >= 5.0
      and typed.building != :nothing {
    any call in calls {
      call.outcome == :reached
        and call.about.any(told => told.probe == probe and told.percent >= percent)
    }
  }
}
