import ./sketches { sketched }

// The probes that the form sends her to, on a site where she'll find what the sketch says.
fn walk(sketch: Str) -> List<Int> {
  truth = sketched(sketch)
  var round = Round(), at: Probe = 0, visited = List<Int>()
  while next_stop(round.report(), at) is some(stop) {
    at = stop
    visited.push(stop + 1)
    while next_question(round.report(), stop) is some(question) {
      round.record(stop, truth.typed[stop].answer(question) else panic("the sketch has no answer"))
    }
  }

  visited
}

test "a quiet round goes clockwise once" {
  expect walk("LLLSLLLLLLLL") == [1, 2, 3, 4, 5, 6, 7, 8, 9, 10, 11, 12]
}

test "a high reading sends her back past a flooded probe, and then on past a skipped one" {
  expect walk("LLLFHSLLLLLL") == [1, 2, 3, 4, 5, 4, 3, 6, 7, 8, 9, 10, 11, 12]
}

test "a high reading at the first probe sends her to the last" {
  expect walk("HLLLLLLLLLLH") == [1, 12, 11, 2, 3, 4, 5, 6, 7, 8, 9, 10]
}

test "a high reading at the last probe sends her to the first again" {
  expect walk("LLLLLLLLLLLH") == [1, 2, 3, 4, 5, 6, 7, 8, 9, 10, 11, 12, 11, 1]
}

test "the round ends even when no probe is low" {
  expect walk("HHHHHSHHHFHH") == [1, 12, 11, 10, 9, 8, 7, 6, 5, 4, 3, 2]
}
