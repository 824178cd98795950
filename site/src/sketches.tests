// A quick way for tests to write down a round.
import ./entry { Answer, Building, Meters, Percent }
import ./ring { Probe }
import ./round { Round }

// A sketch has a letter for each probe from GP1 on: High, Low and dry, low but unchecked, Flooded,
// Skipped, or a dot if it's unread.
//
// The probes are recorded in that order, so an L's Dry is a follow-up only if the search from an
// earlier H has reached it. That search passes any F or S, and can come back round to GP12.
pub fn sketched(sketch: Str) -> Round {
  var round = Round()
  for probe, letter in sketch.bytes {
    for answer in answers_for(letter) { round.record(probe, answer) }
  }

  round
}

test "an L is a follow-up if the letters before it bring a search there" {
  typed = sketched("LHFLL").typed
  expect [0, 3, 4].map(probe => typed[probe].is_dry_unprompted) == [true, false, true]
  expect not sketched("SH.........L").typed[11].is_dry_unprompted
}

fn answers_for(letter: u8) -> List<Answer> {
  routine: List<Answer> = [:access(:sampled), :methane(0.2), :ground(:healthy)]
  match letter {
    'H' => routine + [:methane(4.0), :repeat(3.8), :water(:dry), :building(:nothing)]
    'L' => routine + [:water(:dry)]
    'u' => routine
    'F' => routine + [:water(:flooded)]
    'S' => [:access(:skipped), :obstacle(:locked)]
    else => []
  }
}

// Dry lows and highs come up twice as often, so that open and bounded stretches share a round.
pub table Spot | letter: Str {
  dry          | "L"
  also_dry     | "L"
  high         | "H"
  also_high    | "H"
  unchecked    | "u"
  flooded      | "F"
  skipped      | "S"
  unread       | "."
}

// With so few distances, ties are common.
type Paces = Int where 0 <= it <= 2
pub data Stop { spot: Spot, building: Building, meters: Paces?, was_left: Bool }

fn record_gas(
  edit round: Round,
  probe: Probe,
  first: Percent,
  repeat: Percent,
  building: Building,
  meters: Meters,
) {
  for answer in [Answer.methane(first), :repeat(repeat), :building(building), :distance(meters)] {
    round.record(probe, answer)
  }
}

// All twelve are finished. GP5 is urgent, but GP2 has the nearer building.
pub fn school_round() -> Round {
  var round = sketched("LHLLHLuuuuuu")
  record_gas(edit round, 1, 1.1, 0.2, :workplace, 15)
  record_gas(edit round, 4, 14.0, 14.5, :school, 20)
  round
}

// GP12 and GP1 are both urgent, with the same readings.
pub fn tied_round() -> Round {
  var round = sketched("H..........H")
  record_gas(edit round, 11, 8.0, 8.0, :school, 10)
  record_gas(edit round, 0, 8.0, 8.0, :home, 30)
  round
}
