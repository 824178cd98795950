// A sketch has a letter for each probe: High, Low, unchecked, Flooded, Skipped, or a dot if unread.
fn statuses_of(sketch: Str) -> Statuses {
  var statuses = [Status.unread; probe_count]
  for probe, letter in sketch.bytes {
    statuses[probe] = match letter {
      'H' => :high
      'L' => :sound_low
      'u' => :unchecked
      'F' => :flooded
      'S' => :skipped
      else => :unread
    }
  }

  statuses
}

// Each stretch's first and last probe, and whether it's bounded.
fn found(sketch: Str) -> List<(Int, Int, Bool)> {
  statuses = statuses_of(sketch)
  find_stretches(statuses).map(it => (Int(it.first), Int(it.last), it.is_bounded(statuses)))
}

test "flooded and skipped probes start no stretch of their own" {
  expect found("............").is_empty()
  expect found("uuFSuuuuuuuu").is_empty()
}

test "a stretch needs a sound low reading at both ends" {
  expect found("..LHL.......") == [(3, 3, true)]
  expect found("..LH........") == [(3, 3, false)]
  expect found("..uHL.......") == [(3, 3, false)]
  expect found("..LH.L......") == [(3, 3, false)]
}

test "the search goes on past flooded and skipped probes" {
  expect found("..FHS.......") == [(2, 4, false)]
  expect found(".LFHSHL.....") == [(2, 5, true)]
}

test "a stretch can run from the last probe to the first" {
  expect found("HHL......LFH") == [(10, 1, true)]
}

test "one low reading can close two stretches, or both ends of one" {
  expect found("LHLHL.......") == [(1, 1, true), (3, 3, true)]
  expect found("HHHLHHFHHHHH") == [(4, 2, true)]
}

test "a stretch that goes all the way round is not bounded" {
  expect found("HHHSHHFHHHHH") == [(1, 0, false)]
}
