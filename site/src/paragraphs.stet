// The paragraphs under the headline.
import ./buildings { nearest_building }
import ./entry { Status, is_valid_low, trigger }
import ./finding { finding }
import ./landfill { fence_meters }
import ./peaks { peak, stretch_peak }
import ./ring { Probe, all_probes, label, probe_count }
import ./round { Report }
import ./stretch { Stretch }

// What goes under the headline while there's no stretch to describe.
pub fn quiet_summary(report: Report) -> Text {
  if finding(report) == :not_started {
    return "Buried waste gives off methane for decades, so {probe_count} probes watch the soil along the fence. If one reads above {trigger}%, the form follows the gas until it finds both edges. Your answers draw this page."
  }

  var sentences = gap_sentences(report, all_probes)
  lows = report.probes_with(:unchecked) + report.probes_with(:sound_low)
  if peak(report, lows) is some(top) {
    sentences.insert(
      0,
      "The highest usable reading is {top.percent}%, at {label(top.probe)}. The site's trigger is {trigger}%.",
    )
  }

  sentences.join(" ")
}

pub fn stretch_summary(report: Report, stretch: Stretch) -> Text {
  require report.stretches.has(stretch)
  claim result.contains("reaching {stretch_peak(report, stretch).percent}%")
  claim result.ends_with(ends_sentence(report, stretch))

  highs = stretch.probes().filter(probe => report.status(probe) == :high)
  top = stretch_peak(report, stretch)
  place = if highs.size > 1 { " at {label(top.probe)}" } else { "" }
  var sentences: List<Text> = [
    "{listed(highs)} read above the {trigger}% trigger, reaching {top.percent}%{place}.",
  ]
  if nearest_building(report, highs) is some(it) {
    sentences.push("A {it.building.name} stands {it.meters} m from {label(it.probe)}.")
  }

  left = highs.filter(probe => report.entries[probe].was_left)
  if not left.is_empty() {
    sentences.push("{listed(left)} {was_or_were(left)} left unfinished.")
  }

  sentences.append(gap_sentences(report, stretch.probes()))
  sentences.push(ends_sentence(report, stretch))
  sentences.join(" ")
}

// What follows the stretches' paragraphs, so that a gap outside them isn't taken for clear.
pub fn elsewhere_summary(report: Report) -> Text? {
  claim (result is not none)
    == (not report.stretches.is_empty() and any probe: Probe {
      report.status(probe) is (:flooded | :skipped)
        and not report.stretches.any(stretch => stretch.has(probe))
    })

  outside = all_probes.filter(probe => not report.stretches.any(stretch => stretch.has(probe)))
  sentences = gap_sentences(report, outside)
  if report.stretches.is_empty() or sentences.is_empty() { return none }
  "Elsewhere, {sentences.join(" ")}"
}

fn gap_sentences(report: Report, probes: [Probe]) -> List<Text> {
  [Status.flooded, Status.skipped].filter_map(status => {
    gaps = probes.filter(probe => report.status(probe) == status)
    if gaps.is_empty() { return none }
    "{listed(gaps)} {was_or_were(gaps)} {status.name}, and can't count as low."
  })
}

fn ends_sentence(report: Report, stretch: Stretch) -> Text {
  spec before = stretch.before()
  spec after = stretch.after()
  spec both = if before == after { label(before) } else { "{label(before)} and {label(after)}" }
  spec needs = "It still needs a low, dry reading at or beyond"

  require report.stretches.has(stretch)
  claim if stretch.is_whole_ring() { result == "No probe is left that could close it." }

  // It names the probes that close the stretch, or else just the ends that are open.
  claim stretch.is_whole_ring()
    or match (is_valid_low(report.entries[before]), is_valid_low(report.entries[after])) {
      (true, true) => result.starts_with("Both ends are closed by a low, dry reading, at {both},")
      (true, false) => result == "{needs} {label(after)}."
      (false, true) => result == "{needs} {label(before)}."
      (false, false) => result == "{needs} {both}."
    }

  if stretch.is_whole_ring() { return "No probe is left that could close it." }
  ends = stretch.ends()
  if report.is_bounded(stretch) {
    return "Both ends are closed by a low, dry reading, at {listed(ends)}, with about {fence_meters(stretch)} m of fence between."
  }

  open = ends.filter(probe => report.status(probe) != :sound_low)
  "It still needs a low, dry reading at or beyond {listed(open)}."
}

fn was_or_were(probes: [Probe]) -> Text {
  if probes.size == 1 { "was" } else { "were" }
}

fn listed(probes: [Probe]) -> Text {
  claim if probes is [only] { result == label(only) }
  claim if probes is [one, other] { result == "{label(one)} and {label(other)}" }

  var names = probes.map(label)
  last = names.pop() else return ""
  if names.is_empty() { last } else { "{names.join(", ")} and {last}" }
}
