// A quick way for tests to write down a round.
import ./entry { Answer }
import ./round { Round }

// A sketch has a letter for each probe from GP1 on: High, Low and dry, low but unchecked, Flooded,
// Skipped, or a dot if it's unread.
pub fn sketched(sketch: Str) -> Round {
  var round = Round()
  for probe, letter in sketch.bytes {
    for answer in answers_for(letter) { round.record(probe, answer) }
  }

  round
}

fn answers_for(letter: u8) -> List<Answer> {
  routine: List<Answer> = [:access(:sampled), :methane(0.2), :ground(:healthy)]
  match letter {
    'H' => routine + [:methane(4.0), :repeat(3.8), :water(:dry), :building(:nothing)]
    'L' => routine + [:water(:dry)]
    'u' => routine
    'F' => routine + [:water(:flooded)]
    'S' => [:access(:skipped), :obstacle(:locked)]
    else => []
  }
}

// Dry lows and highs come up twice as often, so that open and bounded stretches share a round.
pub table Spot | letter: Str {
  dry          | "L"
  also_dry     | "L"
  high         | "H"
  also_high    | "H"
  unchecked    | "u"
  flooded      | "F"
  skipped      | "S"
  unread       | "."
}
