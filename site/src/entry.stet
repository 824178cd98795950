// What the technician can say about one probe, which questions apply there, and what her answers
// amount to.
import json { Json }
import ./stretch { is_reached }

pub type Tenths = Decimal(1)

// Methane as a percentage by volume, to the one decimal place that a field meter shows.
pub type Percent = Tenths where 0 <= it <= 100

// The site's own trigger. A reading is high when it's above this, and not when it equals it.
pub const trigger: Percent = 1.0

// A building counts as nearby within this many meters of a probe.
pub const nearby_meters = 50

pub type Meters = Int where 0 <= it <= nearby_meters

pub type Access = sampled | skipped
pub type Obstacle = overgrown | damaged | locked | unsafe
pub type Water = dry | flooded
pub type Building = nothing | home | school | workplace
pub type Ground = healthy | dead_grass | cracked

// The form asks these in the order that they're written, but never waits for `leaving`.
pub type Question =
  | access
  | obstacle
  | methane
  | repeat
  | water
  | building
  | distance
  | ground
  | leaving

pub table Answer     | question: Question {
  access(Access)     | :access
  obstacle(Obstacle) | :obstacle
  methane(Percent)   | :methane
  repeat(Percent)    | :repeat
  water(Water)       | :water
  not_checked        | :water
  building(Building) | :building
  distance(Meters)   | :distance
  ground(Ground)     | :ground
  had_to_leave       | :leaving
  carried_on         | :leaving
}

// What its question is left with. This is none for an answer that only takes another back.
pub spec fn Answer.kept(self) -> Answer? {
  if self is (:not_checked | :carried_on) { none } else { some(self) }
}

// A reading at or below the trigger is `unchecked` until the probe is known to be dry. Only then is
// it a `sound_low`, which can close a stretch.
pub type Status = unread | skipped | flooded | high | unchecked | sound_low

pub data Entry {
  access: Access? = none,
  obstacle: Obstacle? = none,
  methane: Percent? = none,
  repeat: Percent? = none,
  water: Water? = none,
  // She said Dry while the probe was neither high nor reached. Any other Dry is a follow-up.
  is_dry_unprompted: Bool = false,
  building: Building? = none,
  distance: Meters? = none,
  ground: Ground? = none,
  was_left: Bool = false,
}

pub Entry is Json

pub fn Entry.answer(self, question: Question) -> Answer? {
  claim if result is some(answer) { answer.question == question }

  match question {
    :access => Answer.access(try @access)
    :obstacle => Answer.obstacle(try @obstacle)
    :methane => Answer.methane(try @methane)
    :repeat => Answer.repeat(try @repeat)
    :water => Answer.water(try @water)
    :building => Answer.building(try @building)
    :distance => Answer.distance(try @distance)
    :ground => Answer.ground(try @ground)
    :leaving => if @was_left { Answer.had_to_leave } else { none }
  }
}

// `is_reached` says whether the search outward from a high reading has reached this probe, as it
// has every high one.
pub fn Entry.record(edit self, answer: Answer, is_reached: Bool) {
  // A correction replaces one answer and erases no other.
  claim every question: Question {
    @answer(question)
      == if question == answer.question { answer.kept() } else { (old self).answer(question) }
  }

  // A probe is dry only if that's the last thing that she said about its water.
  claim (@water == :dry)
    == if answer.question == :water { answer == :water(:dry) } else { old @water == :dry }

  // Each answer about water settles afresh whether there's a Dry that isn't a follow-up.
  claim @is_dry_unprompted
    == if answer.question == :water {
      answer == :water(:dry) and not is_reached
    } else {
      old @is_dry_unprompted
    }

  // These two have the same type, so nothing else stops one from being kept as the other.
  claim if answer is :methane(percent) { @methane == percent }
  claim if answer is :repeat(percent) { @repeat == percent }

  match answer {
    :access(access) => @access = access
    :obstacle(obstacle) => @obstacle = obstacle
    :methane(percent) => @methane = percent
    :repeat(percent) => @repeat = percent
    :water(water) => (@water, @is_dry_unprompted) = (water, water == :dry and not is_reached)
    :not_checked => (@water, @is_dry_unprompted) = (none, false)
    :building(building) => @building = building
    :distance(meters) => @distance = meters
    :ground(ground) => @ground = ground
    :had_to_leave => @was_left = true
    :carried_on => @was_left = false
  }
}

// Gas that has been seen once isn't explained away, so a probe stays high even if it's flooded or
// its repeat reading is low.
pub fn Entry.status(self) -> Status {
  spec is_sampled = @access == :sampled
  claim (result == :high) == (is_sampled and @methane is some(percent) and percent > 1.0)
  claim (result == :sound_low)
    == (is_sampled and @water == :dry and @methane is some(percent) and percent <= 1.0)

  // A flooded or skipped probe never counts as low, whatever was typed there.
  claim if @water == :flooded or @access == :skipped { result is not (:sound_low | :unchecked) }

  access = @access else return :unread
  if access == :skipped { return :skipped }
  methane = @methane else return :unread
  if methane > trigger { return :high }

  match @water {
    none => :unchecked
    some(:dry) => :sound_low
    some(:flooded) => :flooded
  }
}

// The higher of the first reading and its repeat.
pub fn Entry.highest(self) -> Percent? {
  first = try @methane
  max(first, @repeat else first)
}

// Whether the question applies, which leaving the probe doesn't change.
pub fn Entry.asks(self, question: Question, is_reached: Bool) -> Bool {
  claim if @status() == :high and question is (:repeat | :water | :building) { result }
  claim if @status() != :high and question is (:repeat | :building | :distance | :leaving) {
    not result
  }

  claim if @access == :skipped { result == (question is (:access | :obstacle)) }

  status = @status()
  match question {
    :access => true
    :obstacle => status == :skipped
    :methane | :ground => @access == :sampled
    :repeat | :building => status == :high
    :distance => status == :high and @has_building()
    :water => asks_about_water(status, is_reached, @is_dry_unprompted)
    :leaving => status == :high and @lacks_an_answer()
  }
}

fn Entry.has_building(self) -> Bool { @building is some(building) and building != :nothing }

// Whether any of a high probe's questions is unanswered.
fn Entry.lacks_an_answer(self) -> Bool {
  @repeat is none
    or @water is none
    or @building is none
    or @ground is none
    or (@has_building() and @distance is none)
}

// Water is asked about wherever a search has reached, and a follow-up Dry goes when the search
// does. Two answers apply without one. A Dry that she gave unprompted never hung on a search, and
// dropping a Flooded would make its probe look low.
table asks_about_water(status: Status, is_reached: Bool, is_dry_unprompted: Bool) -> Bool {
  :high or :flooded        | _ | _    => true
  :sound_low               | _ | true => true
  :unchecked or :sound_low | _ | _    => is_reached
  :unread or :skipped      | _ | _    => false
}

// A copy with only the answers whose questions apply.
pub fn Entry.applicable(self, is_reached: Bool) -> Entry {
  claim every question: Question {
    result.answer(question) == if @asks(question, is_reached) { @answer(question) } else { none }
  }

  claim result.is_dry_unprompted == @is_dry_unprompted
  claim result.status()
    == if @status() == :sound_low and not (is_reached or @is_dry_unprompted) {
      Status.unchecked
    } else {
      @status()
    }

  var kept = self
  for question in Question.all {
    if not @asks(question, is_reached) { kept.leave_out(question) }
  }

  kept
}

fn Entry.leave_out(edit self, question: Question) {
  match question {
    :access => @access = none
    :obstacle => @obstacle = none
    :methane => @methane = none
    :repeat => @repeat = none
    :water => @water = none
    :building => @building = none
    :distance => @distance = none
    :ground => @ground = none
    :leaving => @was_left = false
  }
}

// These say again what the brief means, without any of the code that decides it.
pub spec fn is_valid_low(entry: Entry) -> Bool {
  entry.access == :sampled
    and entry.water == :dry
    and entry.methane is some(percent)
    and percent <= 1.0
}

pub spec fn is_high(entry: Entry) -> Bool {
  entry.access == :sampled and entry.methane is some(percent) and percent > 1.0
}

// These three count a repeat as well as the first reading.
pub spec fn was_read(entry: Entry, percent: Percent) -> Bool {
  entry.methane == percent or entry.repeat == percent
}

pub spec fn read_above(entry: Entry, percent: Percent) -> Bool {
  (entry.methane is some(first) and first > percent)
    or (entry.repeat is some(repeat) and repeat > percent)
}

pub spec fn read_at_least(entry: Entry, percent: Percent) -> Bool {
  was_read(entry, percent) or read_above(entry, percent)
}
