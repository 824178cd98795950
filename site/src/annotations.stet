// What the drawings say about each probe, and about each length of fence.
import ./entry {
  Building, Entry, Meters, Percent, is_high, is_valid_low, read_above, trigger, was_read,
}
import ./finding { finding }
import ./questions { answer_text }
import ./ring { Probe, label, next }
import ./round { Report }
import ./urgency { hazard_at, is_urgent }
import ./verdict { is_closed_end, is_end }

// The fence from a probe to the next one clockwise is `gas` between two high readings, `open` where
// a stretch runs out toward an end that isn't closed, and `possible` elsewhere in a stretch.
pub type Span = quiet | gas | possible | open

pub fn span_after(report: Report, probe: Probe) -> Span {
  spec here = report.entries[probe]
  spec onward = report.entries[next(probe)]

  claim (result == :quiet) == not report.stretches.any(it => it.has(probe) or it.before() == probe)
  claim (result == :gas) == (is_high(here) and is_high(onward))
  claim (result == :open) == any stretch in report.stretches {
    not stretch.is_whole_ring()
      and ((stretch.before() == probe and not is_valid_low(here))
        or (stretch.last == probe and not is_valid_low(onward)))
  }

  if not report.stretches.any(it => it.has(probe) or it.has(next(probe))) { return :quiet }

  match (report.status(probe), report.status(next(probe))) {
    (:high, :high) => :gas
    (:unread | :unchecked, _) | (_, :unread | :unchecked) => :open
    else => :possible
  }
}

// A flooded probe's reading means nothing, so the drawings leave it out.
pub fn reading_text(entry: Entry) -> Text? {
  claim every percent: Percent {
    if is_high(entry) and was_read(entry, percent) and not read_above(entry, percent) {
      result == "{percent}%"
    }
  }

  if entry.status() == :flooded { return none }
  "{try entry.highest()}%"
}

pub data Note { title: Text, text: Text }

// Only a probe that matters to the story has a note.
pub fn note_for(report: Report, probe: Probe) -> Note? {
  claim if is_end(report, probe) or is_high(report.entries[probe]) { result is not none }
  claim (result is some(note) and note.text == "Low and dry. This reading closes the stretch here.")
    == is_closed_end(report, probe)
  claim (result is some(note) and note.title.starts_with("Urgent"))
    == is_urgent(report.entries[probe])

  if finding(report) == :not_started { return opening_note(probe) }
  entry = report.entries[probe]
  status = entry.status()
  if not report.is_reached(probe) and status is not (:flooded | :skipped) { return none }

  figure = reading_text(entry) else if status == :unread { "not read" } else { status.name }
  mark = if hazard_at(report, probe) is none { "" } else { "Urgent: " }
  Note { title: "{mark}{label(probe)} · {figure}", text: explain(entry) }
}

// Until there's a reading, the margins explain how the round works.
table opening_note(probe: Probe) -> Note? {
  0    => Note { title: "Start at the gate", text: "The round goes clockwise. Most probes take three answers." }
  3    => Note { title: "If one reads high", text: "The form asks more, and then sends you to its neighbors." }
  7    => Note { title: "Flooded or skipped?", text: "That probe proves nothing, so you go on to the next." }
  10   => Note { title: "When to stop", text: "A low, dry reading on each side bounds the stretch." }
  else => none
}

fn explain(entry: Entry) -> Text {
  match entry.status() {
    :unread => "The gas could reach past here, so this side is still open."
    :unchecked => "Low, but it closes nothing until it's checked for water."
    :sound_low => "Low and dry. This reading closes the stretch here."
    :flooded => "Water may be hiding gas, so it can't count as low."
    :skipped =>
      "{entry.answer(:obstacle).map(answer_text) else "Not sampled"}, so it can't count as low."
    :high => explain_high(entry)
  }
}

fn explain_high(entry: Entry) -> Text {
  var text: Text = match entry.repeat {
    none => "High, and yet to be repeated."
    some(repeat) if repeat > trigger => "High on both readings."
    some(repeat) => "The repeat fell to {repeat}%."
  }

  if entry.water == :flooded { text.add(" Flooded.") }
  if entry.building is some(building) and building != :nothing {
    text.add(" {building_sentence(building, entry.distance)}")
  }

  text
}

pub fn building_sentence(building: Building, distance: Meters?) -> Text {
  "A {building.name} stands {distance.map(meters => "{meters} m away") else "nearby"}."
}
