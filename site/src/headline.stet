// The headline. An urgent probe takes it, and the ordinary one then stands beneath.
import ./buildings { headline_building }
import ./finding { finding }
import ./landfill { site_name }
import ./ring { Probe, label, probe_count }
import ./round { Report }
import ./urgency { hazard_text, is_urgent, worst_hazard }

pub fn headline(report: Report) -> Text {
  claim result.starts_with("Urgent") == any probe: Probe { is_urgent(report.entries[probe]) }
  claim if worst_hazard(report) is some(worst) {
    result.starts_with("Urgent: {worst.percent}% methane at GP{worst.probe + 1}, ")
  } else {
    result == finding_headline(report)
  }

  worst = worst_hazard(report) else return finding_headline(report)
  "Urgent: {hazard_text(worst)}"
}

// An urgent headline doesn't push out the finding, which stands beneath it.
pub fn subhead(report: Report) -> Text? {
  claim result
    == if headline(report).starts_with("Urgent") { some(finding_headline(report)) } else { none }

  worst_hazard(report).map(_ => finding_headline(report))
}

// The ordinary headline.
pub fn finding_headline(report: Report) -> Text {
  claim not result.starts_with("Urgent")
  claim result.starts_with("{subject(report)} is bounded") == (finding(report) == :bounded)
  claim (result == "Methane is at or below the trigger at all 12 probes")
    == (finding(report) == :all_clear)
  claim result.starts_with(subject(report)) == not report.stretches.is_empty()

  match finding(report) {
    :not_started => "Is gas escaping from {site_name}? No probe has been read yet"
    :quiet_so_far => "No high methane so far, with {report.probes_with(:unread).size.with_noun("probe", "probes")} still to read"
    :quiet_with_gaps =>
      gaps_headline(report.probes_with(:flooded).size + report.probes_with(:skipped).size)
    :all_clear => "Methane is at or below the trigger at all {probe_count} probes"
    :unbounded => unbounded_headline(report)
    :bounded => bounded_headline(report)
  }
}

fn gaps_headline(gaps: Int) -> Text {
  if gaps == probe_count { return "No probe gave a usable reading" }
  "No high methane found, but {gaps.with_noun("probe", "probes")} gave no usable reading"
}

fn bounded_headline(report: Report) -> Text {
  [only] = report.stretches
    else return "{subject(report)} is bounded, in {report.stretches.size} separate stretches"
  if only.before() == only.after() {
    return "{subject(report)} is bounded only by {label(only.before())}"
  }

  "{subject(report)} is bounded between {label(only.before())} and {label(only.after())}"
}

fn unbounded_headline(report: Report) -> Text {
  if report.stretches is [only] {
    if only.is_whole_ring() { return "{subject(report)} may run right round the site" }
    return "{subject(report)} has not yet been traced to its edges"
  }

  open = report.stretches.count(stretch => not report.is_bounded(stretch))
  "{subject(report)} is not yet bounded, with {open} of {report.stretches.size} stretches still open"
}

fn subject(report: Report) -> Text {
  claim result.starts_with("High methane")

  neighbor = headline_building(report) else return "High methane"
  "High methane {neighbor.meters} m from a {neighbor.building.name}"
}
