// Her calls to the duty officer, and which urgent probes they cover.
import json { Json }
import ./days { LocalTime }
import ./entry { read_above }
import ./ring { Probe, all_probes, label }
import ./round { Report }
import ./urgency { Hazard, hazard_at, is_urgent }

pub type Outcome = reached | no_answer

// `about` is what the alert showed, so no correction changes it. The example's calls have no time.
pub data Call { outcome: Outcome, about: List<Hazard>, made_at: LocalTime? }
pub Call is Json

// These say again README.md's rules for when a call covers a probe, and when one is due, without
// any of the code that decides them.
pub spec fn covers(call: Call, report: Report, probe: Probe) -> Bool {
  call.outcome == :reached and any told in call.about {
    told.probe == probe
      and not read_above(report.entries[probe], told.percent)
      and report.entries[probe].building == told.building
      and report.entries[probe].distance == told.distance
  }
}

pub spec fn needs_a_call(report: Report, calls: [Call], probe: Probe) -> Bool {
  is_urgent(report.entries[probe]) and not any call in calls { covers(call, report, probe) }
}

fn Call.reports(self, hazard: Hazard) -> Bool {
  @outcome == :reached
    and @about.any(
      told => told.probe == hazard.probe
        and told.percent >= hazard.percent
        and told.building == hazard.building
        and told.distance == hazard.distance
    )
}

// What the alert lists. A call is due unless this is empty.
pub fn unreported(report: Report, calls: [Call]) -> List<Hazard> {
  claim every probe: Probe {
    result.any(it => it.probe == probe) == needs_a_call(report, calls, probe)
  }

  claim result.is_empty() == every probe: Probe { not needs_a_call(report, calls, probe) }
  claim every hazard in result { hazard_at(report, hazard.probe) == hazard }

  all_probes
    .filter_map(probe => hazard_at(report, probe))
    .filter(hazard => not calls.any(call => call.reports(hazard)))
}

// One call that gets through is always enough, and one that doesn't settles nothing.
pub proof fn only_reaching_them_clears_the_alert(
  report: Report,
  before: [Call],
  call: Call,
  after: [Call],
) {
  require call.about == unreported(report, before), after == before + [call]

  claim if call.outcome == :reached { unreported(report, after).is_empty() }
  claim if call.outcome == :no_answer {
    every probe: Probe {
      needs_a_call(report, after, probe) == needs_a_call(report, before, probe)
    }
  }
}

spec fn is_first_to_cover(position: Int, calls: [Call], report: Report, probe: Probe) -> Bool {
  calls.find_where(call => covers(call, report, probe)) == position
}

// A probe's cell in the report's Action column.
pub fn action_text(report: Report, calls: [Call], probe: Probe) -> Text {
  spec is_covered = any call in calls { covers(call, report, probe) }

  claim result.is_empty() == not is_urgent(report.entries[probe])
  claim (result == "Call due") == needs_a_call(report, calls, probe)
  claim result.starts_with("Reported") == (is_urgent(report.entries[probe]) and is_covered)
  claim every position, call in calls {
    if is_urgent(report.entries[probe]) and is_first_to_cover(position, calls, report, probe) {
      result == if call.made_at is some(time) { "Reported {time.text()}" } else { "Reported" }
    }
  }

  hazard = hazard_at(report, probe) else return ""
  first = calls.first_where(call => call.reports(hazard)) else return "Call due"
  made_at = first.made_at else return "Reported"
  "Reported {made_at.text()}"
}

// A call's line under the report.
pub fn call_text(report: Report, call: Call) -> Text {
  time = call.made_at.map(it => "{it.text()} · ") else ""
  outcome = if call.outcome == :reached { "Reached" } else { "No answer" }
  probes = call.about.map(told => probe_text(report, told.probe))
  "{time}{outcome} · {probes.join(", ")}"
}

fn probe_text(report: Report, probe: Probe) -> Text {
  if hazard_at(report, probe) is none { "{label(probe)} (no longer urgent)" } else { label(probe) }
}
