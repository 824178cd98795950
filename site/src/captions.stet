// Which probe the cross-section is cut through, and its three captions.
import ./annotations { Note, building_sentence }
import ./buildings { headline_building, nearest_building }
import ./entry { Entry, is_high, nearby_meters, trigger }
import ./peaks { peak }
import ./ring { Probe, all_probes }
import ./round { Report }
import ./urgency { worst_hazard }

// The probe that she's at if it's high, or else the one that most needs attention.
pub fn featured_probe(report: Report, at: Probe) -> Probe {
  // Unless she's at a high probe, a reader sees the probe or the building that the headline names.
  claim if is_high(report.entries[at]) {
    result == at
  } else if worst_hazard(report) is some(worst) {
    result == worst.probe
  } else if headline_building(report) is some(named) {
    result == named.probe
  }

  if report.status(at) == :high { return at }
  if worst_hazard(report) is some(worst) { return worst.probe }
  if headline_building(report) is some(neighbor) { return neighbor.probe }
  if nearest_building(report, all_probes) is some(neighbor) { return neighbor.probe }
  peak(report, report.probes_with(:high))?.probe else at
}

pub fn captions(entry: Entry) -> List<Note> {
  [
    Note {
      title: "The source",
      text: "Rotting waste makes methane. The clay cap stops it rising, so it can push sideways through the gravel.",
    },
    Note { title: "The probe", text: probe_caption(entry) },
    Note { title: "Beyond the fence", text: building_caption(entry) },
  ]
}

fn probe_caption(entry: Entry) -> Text {
  match (entry.status(), entry.highest()) {
    (:skipped, _) => "It was skipped, so nothing is known about the soil here."
    (:unread, _) | (_, none) =>
      "Its slots let in the air from the gravel. It has not been read yet."
    (:flooded, _) => "Water covers its slots, so its reading says nothing about the soil."
    (:unchecked | :sound_low, some(percent)) =>
      "It read {percent}%, which is not above the {trigger}% trigger."
    (:high, some(percent)) => "It reached {percent}%, against a trigger of {trigger}%. Methane can ignite in air from about 5%."
  }
}

fn building_caption(entry: Entry) -> Text {
  match entry.building {
    none => "Gas can collect in cellars and under floors, so the form asks about buildings wherever it reads high."
    some(:nothing) => "No building stands within {nearby_meters} m of this probe."
    some(building) => "{building_sentence(building, entry.distance)} A probe can't tell whether any gas has reached it."
  }
}
