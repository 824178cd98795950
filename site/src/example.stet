// A round that stops in the middle of a search, with one end closed and the other still to find.
import ./entry { Answer }
import ./notebook { Notebook }
import ./round { Round }

const answers_by_probe: List<List<Answer>> = [
  [:access(:sampled), :methane(0.0), :ground(:healthy)],
  [:access(:sampled), :methane(0.3), :water(:dry), :ground(:healthy)],
  [:access(:sampled), :methane(0.1), :water(:flooded), :ground(:healthy)],
  [
    :access(:sampled), :methane(7.4), :repeat(7.9), :water(:dry), :building(:home), :distance(25),
    :ground(:dead_grass),
  ],
  [
    :access(:sampled), :methane(2.6), :repeat(2.2), :water(:dry), :building(:nothing),
    :ground(:cracked),
  ],
  [:access(:skipped), :obstacle(:overgrown)],
  [:access(:sampled)],
]

pub fn example_round() -> Round {
  var round = Round()

  // The gas is recorded before GP2, so that its Dry is a follow-up.
  for probe, answers in reverse answers_by_probe {
    for answer in answers { round.record(probe, answer) }
  }

  round
}

// It opens at GP7, which is waiting for its reading.
pub fn example_notebook() -> Notebook { Notebook(example_round(), at: 6) }
