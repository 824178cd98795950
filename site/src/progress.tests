import ./sketches { sketched }

test "a probe that the search reopens no longer counts as finished" {
  expect progress(sketched("uuH").report(), []) == "Round in progress · 2 of 12 probes finished"
  expect progress(sketched("uLHLuuSuuuuu").report(), []) == "Round complete"
}
