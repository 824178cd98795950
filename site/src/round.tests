import ./sketches { sketched }

test "correcting a high reading drops its follow-ups there and next door, and keeps them" {
  var round = sketched("..LHL")
  before = round.report()
  round.record(3, :methane(0.4))

  report = round.report()
  expect report.stretches.is_empty()
  expect report.entries[3] == Entry { access: :sampled, methane: 0.4, ground: :healthy }
  expect report.entries[4].water is none
  expect round.set_aside(3, report) == [:repeat(3.8), :water(:dry), :building(:nothing)]
  expect round.set_aside(4, report) == [:water(:dry)]

  // She found this one dry before there was a search.
  expect report.entries[2].water == :dry
  expect round.set_aside(2, report).is_empty()

  round.record(3, :methane(4.0))
  expect round.report() == before
}

test "a low reading stops closing a stretch once its probe is marked as skipped" {
  var round = sketched("..LHL")
  round.record(4, :access(:skipped))
  report = round.report()
  expect report.stretches == [Stretch { first: 3, last: 4 }]
  expect not report.is_bounded(report.stretches[0])
  expect report.entries[4] == Entry { access: :skipped }
}

test "a saved round reads back the same" (answers: List<(Probe, Answer)>) {
  var round = Round()
  for (probe, answer) in answers { round.record(probe, answer) }

  expect json.try_decode<Round>(json.encode(round)) == round
}
