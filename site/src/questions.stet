// The words of the form: how each question is put, what can be answered, and how it reads back.
import decimal
import ./entry {
  Answer, Building, Ground, Meters, Obstacle, Percent, Question, Status, Tenths, nearby_meters,
  trigger,
}
import ./landfill { place }
import ./ring { Probe, label }

pub table topic(question: Question) -> Str {
  :access   => "Access"
  :obstacle => "Reason"
  :methane  => "Methane"
  :repeat   => "Repeat"
  :water    => "Water"
  :building => "Building"
  :distance => "Distance"
  :ground   => "Ground"
  :leaving  => "Leaving"
}

pub table prompt(question: Question) -> Text {
  :access   => "Can you take a sample here?"
  :obstacle => "What stopped you?"
  :methane  => "What does the meter read for methane?"
  :repeat   => "What does a repeat reading show?"
  :water    => "Has water flooded the probe?"
  :building => "Does a building stand within {nearby_meters} m?"
  :distance => "How far away is the building?"
  :ground   => "How does the ground look?"
  :leaving  => "Can't finish here?"
}

pub table hint(question: Question) -> Text {
  :access   => "Find the marker post, lift the cover and connect the meter."
  :obstacle => "A skipped probe never counts as low."
  :methane  => "Pump until the figure steadies. Above {trigger}% is high."
  :repeat   => "That was above the trigger. Purge the meter in fresh air and sample again."
  :water    => "Dip the pipe. Water over the slots keeps gas out, so it can fake a low reading."
  :building => "Look outside the fence. If there are several, give the nearest."
  :distance => "Pace it out from the probe to the nearest wall."
  :ground   => "Gas in the soil can kill the grass above it."
  :leaving  => "Your answers stay in the report, and the probe is still high."
}

// A question with no choices takes a number, apart from leaving, which is only ever an `Offer`.
pub fn choices(question: Question) -> List<Answer> {
  match question {
    :access => [:access(:sampled), :access(:skipped)]
    :obstacle => Obstacle.all.map(obstacle => Answer.obstacle(obstacle))
    :water => [:water(:dry), :water(:flooded)]
    :building => Building.all.map(building => Answer.building(building))
    :ground => Ground.all.map(ground => Answer.ground(ground))
    :methane | :repeat | :distance | :leaving => []
  }
}

// Either answer about water can be taken back without giving the other.
pub fn choices_after(question: Question, given: Answer?) -> List<Answer> {
  if given is some(:water(_)) { choices(question) + [:not_checked] } else { choices(question) }
}

pub fn answer_text(answer: Answer) -> Text {
  match answer {
    :access(:sampled) => "Sampled"
    :access(:skipped) => "Skipped"
    :obstacle(:overgrown) => "Overgrown"
    :obstacle(:damaged) => "Probe damaged"
    :obstacle(:locked) => "Gate locked"
    :obstacle(:unsafe) => "Unsafe to reach"
    :methane(percent) | :repeat(percent) => "{percent}%"
    :water(:dry) => "Dry"
    :water(:flooded) => "Flooded"
    :not_checked => "Not checked"
    :building(:nothing) => "No building"
    :building(building) => "A {building.name}"
    :distance(meters) => "{meters} m"
    :ground(:healthy) => "Healthy"
    :ground(:dead_grass) => "Dead grass"
    :ground(:cracked) => "Cracked soil"
    :had_to_leave => "Left unfinished"
    :carried_on => "Carried on"
  }
}

pub fn choice_text(answer: Answer) -> Text {
  match answer {
    :access(:sampled) => "Yes, sample it"
    :access(:skipped) => "No, skip it"
    else => answer_text(answer)
  }
}

// What she may say without being asked.
pub table Offer | answer: Answer   | text: Str {
  leave         | :had_to_leave    | "I had to leave"
  carry_on      | :carried_on      | "Carry on here"
  dry           | :water(:dry)     | "It's dry"
  flooded       | :water(:flooded) | "It's flooded"
}

// These stand above the offers to leave and to carry on.
pub const before_leaving = "{prompt(:leaving)} {hint(:leaving)}"
pub const after_leaving = "You had to leave. {hint(:leaving)}"

pub table status_text(status: Status) -> Str {
  :unread    => "Not read"
  :skipped   => "Skipped"
  :flooded   => "Flooded"
  :high      => "High"
  :unchecked => "Low"
  :sound_low => "Low and dry"
}

// Reads what was typed for a question that takes a number.
pub fn parse_answer(question: Question, text: Str) -> Answer? {
  claim if result is some(answer) { answer.question == question }

  // Whatever is typed, it's either refused or taken at its exact value.
  claim if result is some(:methane(percent) | :repeat(percent)) {
    decimal.read(figure(text, '%').replace(",", "."), 1) == percent.units
  }

  // A reading has no exponent, and at most two digits after its decimal mark.
  spec number = figure(text, '%').replace(",", ".")
  claim if result is some(:methane(_) | :repeat(_)) {
    not number.has('e')
      and not number.has('E')
      and if number.find('.') is some(mark) { number.size - mark - 1 <= 2 }
  }

  claim if result is some(:distance(meters)) { parsed_int(figure(text, 'm')) == meters }

  match question {
    :methane => Answer.methane(try parse_percent(text))
    :repeat => Answer.repeat(try parse_percent(text))
    :distance => Answer.distance(try Meters.of(try without_unit(text, "m").to_int()))
    :access | :obstacle | :water | :building | :ground | :leaving => none
  }
}

// Opening a number to change it, and recording it as it stands, changes nothing.
pub proof fn a_number_reads_back(answer: Answer) {
  require answer is (:methane(_) | :repeat(_) | :distance(_))
  claim parse_answer(answer.question, field_text(answer)) == answer
}

// What was typed, less its unit and the spaces around it.
spec fn figure(text: [u8], unit: u8) -> [u8] {
  trimmed = text.trim()
  if trimmed.last() == unit { trimmed[..trimmed.size - 1].trim() } else { trimmed }
}

// Nothing is rounded, since rounding 1.04 would turn a high reading into a low one.
fn parse_percent(text: Str) -> Percent? {
  number = without_unit(text, "%").replace(",", ".")

  // An exponent is likely to be a slip, and 5,000 or 5.000 may be in parts per million.
  if number.has('e') or number.has('E') { return none }
  if number.cut('.').1 is some(fraction) and fraction.size >= 3 { return none }
  Percent.of(try Tenths.read(number))
}

fn without_unit(text: Str, unit: Str) -> Text {
  trimmed = text.trim()
  (trimmed.strip_suffix(unit) else trimmed).trim()
}

// What a number's field starts with when its answer is being changed.
pub fn field_text(answer: Answer?) -> Text {
  match answer {
    some(:methane(percent) | :repeat(percent)) => "{percent}"
    some(:distance(meters)) => "{meters}"
    else => ""
  }
}

pub fn unit(question: Question) -> Str {
  if question == :distance { "m" } else { "% vol" }
}

// What to say when `parse_answer` finds no answer.
pub fn complaint(question: Question) -> Text {
  if question == :distance { return "Enter whole meters, from 0 to {nearby_meters}." }
  "Enter a reading from 0 to 100 with at most one decimal place, such as 0.4."
}

// Why the form is sending her to this probe.
pub fn directions(probe: Probe, status: Status, is_reached: Bool) -> Text {
  name = "{label(probe)}, {place(probe)}"
  match (status, is_reached) {
    (:unread, true) => "Work outward to {name}. The gas has no known edge on that side."
    (:unread, false) => "Next on the round is {name}."
    (:unchecked, true) =>
      "Go back to {name}. Its low reading can close that side only if the probe is dry."
    else => "Questions are still waiting at {name}."
  }
}
