// The explainer's headline, and the sentences under it.
import ./buildings { headline_building, nearest_building }
import ./calls { Call, needs_a_call, unreported }
import ./entry { Percent, Status, is_high, is_valid_low, trigger, was_read }
import ./finding { finding }
import ./landfill { meters_to_next, site_name }
import ./leaving { leaving_changes_nothing_else }
import ./peaks { peak, stretch_peak }
import ./ring { Probe, all_probes, label, probe_count }
import ./round { Report, Round, with_answer }
import ./route { is_finished }
import ./stretch { Stretch }
import ./urgency { hazard_at, hazard_text, is_urgent, worst_hazard }
import ./verdict { verdict }

// A stretch can be bounded while other probes are still unread, so this goes above the headline.
pub fn progress(report: Report, calls: [Call]) -> Text {
  spec is_walked = every probe: Probe { is_finished(report, probe) }
  spec is_due = any probe: Probe { needs_a_call(report, calls, probe) }

  claim (result == "Round complete") == (is_walked and not is_due)
  claim (result == "All 12 probes finished · call still due") == (is_walked and is_due)
  claim result.starts_with("Round in progress") == not is_walked

  finished = finished_count(report)
  if finished < probe_count {
    return "Round in progress · {finished} of {probe_count} probes finished"
  }

  if unreported(report, calls).is_empty() { return "Round complete" }
  "All {probe_count} probes finished · call still due"
}

fn finished_count(report: Report) -> Int {
  claim (result >= probe_count) == every probe: Probe { is_finished(report, probe) }

  all_probes.count(probe => is_finished(report, probe))
}

// She's never told that she's done while gas that could ignite may be near a building, unless the
// duty officer has heard of at least that much at that probe. This goes by what she typed.
pub proof fn no_round_ends_with_gas_untold(
  round: Round,
  calls: [Call],
  probe: Probe,
  percent: Percent,
) {
  spec typed = round.typed[probe]

  require progress(round.report(), calls) == "Round complete"

  claim if is_high(typed)
      and was_read(typed, percent)
      and percent >= 5.0
      and typed.building != :nothing {
    any call in calls {
      call.outcome == :reached
        and call.about.any(told => told.probe == probe and told.percent >= percent)
    }
  }
}

pub fn headline(report: Report) -> Text {
  claim result.starts_with("Urgent") == any probe: Probe { is_urgent(report.entries[probe]) }
  claim if worst_hazard(report) is some(worst) {
    result.starts_with("Urgent: {worst.percent}% methane at GP{worst.probe + 1}, ")
  } else {
    result == finding_headline(report)
  }

  worst = worst_hazard(report) else return finding_headline(report)
  "Urgent: {hazard_text(worst)}"
}

// An urgent headline doesn't push out the finding, which stands beneath it.
pub fn subhead(report: Report) -> Text? {
  claim result
    == if headline(report).starts_with("Urgent") { some(finding_headline(report)) } else { none }

  worst_hazard(report).map(_ => finding_headline(report))
}

fn finding_headline(report: Report) -> Text {
  claim not result.starts_with("Urgent")
  claim result.starts_with("{subject(report)} is bounded") == (finding(report) == :bounded)
  claim (result == "Methane is at or below the trigger at all 12 probes")
    == (finding(report) == :all_clear)
  claim result.starts_with(subject(report)) == not report.stretches.is_empty()

  match finding(report) {
    :not_started => "Is gas escaping from {site_name}? No probe has been read yet"
    :quiet_so_far => "No high methane so far, with {report.probes_with(:unread).size.with_noun("probe", "probes")} still to read"
    :quiet_with_gaps =>
      gaps_headline(report.probes_with(:flooded).size + report.probes_with(:skipped).size)
    :all_clear => "Methane is at or below the trigger at all {probe_count} probes"
    :unbounded => unbounded_headline(report)
    :bounded => bounded_headline(report)
  }
}

fn gaps_headline(gaps: Int) -> Text {
  if gaps == probe_count { return "No probe gave a usable reading" }
  "No high methane found, but {gaps.with_noun("probe", "probes")} gave no usable reading"
}

fn bounded_headline(report: Report) -> Text {
  [only] = report.stretches
    else return "{subject(report)} is bounded, in {report.stretches.size} separate stretches"
  if only.before() == only.after() {
    return "{subject(report)} is bounded only by {label(only.before())}"
  }

  "{subject(report)} is bounded between {label(only.before())} and {label(only.after())}"
}

fn unbounded_headline(report: Report) -> Text {
  if report.stretches is [only] {
    if only.is_whole_ring() { return "{subject(report)} may run right round the site" }
    return "{subject(report)} has not yet been traced to its edges"
  }

  open = report.stretches.count(stretch => not report.is_bounded(stretch))
  "{subject(report)} is not yet bounded, with {open} of {report.stretches.size} stretches still open"
}

fn subject(report: Report) -> Text {
  claim result.starts_with("High methane")

  neighbor = headline_building(report) else return "High methane"
  "High methane {neighbor.meters} m from a {neighbor.building.name}"
}

// What goes under the headline while there's no stretch to describe.
pub fn quiet_summary(report: Report) -> Text {
  if finding(report) == :not_started {
    return "Buried waste gives off methane for decades, so {probe_count} probes watch the soil along the fence. If one reads above {trigger}%, the form follows the gas until it finds both edges. Your answers draw this page."
  }

  var sentences = gap_sentences(report, all_probes)
  lows = report.probes_with(:unchecked) + report.probes_with(:sound_low)
  if peak(report, lows) is some(top) {
    sentences.insert(
      0,
      "The highest usable reading is {top.percent}%, at {label(top.probe)}. The site's trigger is {trigger}%.",
    )
  }

  sentences.join(" ")
}

pub proof fn leaving_changes_no_verdict_or_headline(round: Round, probe: Probe) {
  spec (before, after) = (round.report(), with_answer(round, probe, :had_to_leave).report())

  claim every stretch in before.stretches { verdict(after, stretch) == verdict(before, stretch) }
  claim headline(after) == headline(before) and subhead(after) == subhead(before)

  leaving_changes_nothing_else(round, probe)
  the_headline_ignores_leaving(before, after)
  prove every other: Probe { hazard_at(after, other) == hazard_at(before, other) }
}

proof fn the_headline_ignores_leaving(before: Report, after: Report) {
  require after.stretches == before.stretches
  require every probe: Probe {
    after.status(probe) == before.status(probe)
      and after.entries[probe].building == before.entries[probe].building
      and after.entries[probe].distance == before.entries[probe].distance
  }

  claim finding_headline(after) == finding_headline(before)

  prove every stretch: Stretch { after.is_bounded(stretch) == before.is_bounded(stretch) }
  prove finding(after) == finding(before)
  prove headline_building(after) == headline_building(before)
  prove every status: Status { after.probes_with(status) == before.probes_with(status) }
}

pub fn stretch_summary(report: Report, stretch: Stretch) -> Text {
  require report.stretches.has(stretch)
  claim result.contains("reaching {stretch_peak(report, stretch).percent}%")
  claim result.ends_with(ends_sentence(report, stretch))

  highs = stretch.probes().filter(probe => report.status(probe) == :high)
  top = stretch_peak(report, stretch)
  place = if highs.size > 1 { " at {label(top.probe)}" } else { "" }
  var sentences: List<Text> = [
    "{listed(highs)} read above the {trigger}% trigger, reaching {top.percent}%{place}.",
  ]
  if nearest_building(report, highs) is some(it) {
    sentences.push("A {it.building.name} stands {it.meters} m from {label(it.probe)}.")
  }

  left = highs.filter(probe => report.entries[probe].was_left)
  if not left.is_empty() {
    sentences.push("{listed(left)} {was_or_were(left)} left unfinished.")
  }

  sentences.append(gap_sentences(report, stretch.probes()))
  sentences.push(ends_sentence(report, stretch))
  sentences.join(" ")
}

// What follows the stretches' paragraphs, so that a gap outside them isn't taken for clear.
pub fn elsewhere_summary(report: Report) -> Text? {
  claim (result is not none)
    == (not report.stretches.is_empty() and any probe: Probe {
      report.status(probe) is (:flooded | :skipped)
        and not report.stretches.any(stretch => stretch.has(probe))
    })

  outside = all_probes.filter(probe => not report.stretches.any(stretch => stretch.has(probe)))
  sentences = gap_sentences(report, outside)
  if report.stretches.is_empty() or sentences.is_empty() { return none }
  "Elsewhere, {sentences.join(" ")}"
}

fn gap_sentences(report: Report, probes: [Probe]) -> List<Text> {
  [Status.flooded, Status.skipped].filter_map(status => {
    gaps = probes.filter(probe => report.status(probe) == status)
    if gaps.is_empty() { return none }
    "{listed(gaps)} {was_or_were(gaps)} {status.name}, and can't count as low."
  })
}

fn ends_sentence(report: Report, stretch: Stretch) -> Text {
  spec before = stretch.before()
  spec after = stretch.after()
  spec both = if before == after { label(before) } else { "{label(before)} and {label(after)}" }
  spec needs = "It still needs a low, dry reading at or beyond"

  require report.stretches.has(stretch)
  claim if stretch.is_whole_ring() { result == "No probe is left that could close it." }

  // It names the probes that close the stretch, or else just the ends that are open.
  claim stretch.is_whole_ring()
    or match (is_valid_low(report.entries[before]), is_valid_low(report.entries[after])) {
      (true, true) => result.starts_with("Both ends are closed by a low, dry reading, at {both},")
      (true, false) => result == "{needs} {label(after)}."
      (false, true) => result == "{needs} {label(before)}."
      (false, false) => result == "{needs} {both}."
    }

  if stretch.is_whole_ring() { return "No probe is left that could close it." }
  ends = stretch.ends()
  if report.is_bounded(stretch) {
    return "Both ends are closed by a low, dry reading, at {listed(ends)}, with about {fence_meters(stretch)} m of fence between."
  }

  open = ends.filter(probe => report.status(probe) != :sound_low)
  "It still needs a low, dry reading at or beyond {listed(open)}."
}

// The length of fence from one end of a stretch to the other, to the nearest ten meters.
pub fn fence_meters(stretch: Stretch) -> Int {
  meters = meters_to_next(stretch.before()) + stretch.probes().sum(meters_to_next)
  10 * ((meters / 10.0).round().to_int() else panic("a fence has a finite length"))
}

fn was_or_were(probes: [Probe]) -> Text {
  if probes.size == 1 { "was" } else { "were" }
}

fn listed(probes: [Probe]) -> Text {
  claim if probes is [only] { result == label(only) }
  claim if probes is [one, other] { result == "{label(one)} and {label(other)}" }

  var names = probes.map(label)
  last = names.pop() else return ""
  if names.is_empty() { last } else { "{names.join(", ")} and {last}" }
}
