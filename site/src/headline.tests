import ./ring { all_probes }
import ./sketches { Stop, sketched }

fn headline_of(sketch: Str) -> Text { headline(sketched(sketch).report()) }

test "a quiet round is only called clear when every probe was read" {
  expect headline_of("uuuuuuuuuuu.") == "No high methane so far, with 1 probe still to read"
  expect headline_of("uuuuuuuuuuuu") == "Methane is at or below the trigger at all 12 probes"
  expect headline_of("uuSuuuuFuuuu") == "No high methane found, but 2 probes gave no usable reading"
  expect headline_of("SSSSSSSSSSSS") == "No probe gave a usable reading"
}

test "the headline says whether the extent is known" {
  expect headline_of("LHF") == "High methane has not yet been traced to its edges"
  expect headline_of("LHFL") == "High methane is bounded between GP1 and GP4"
  expect headline_of("HL........LH") == "High methane is bounded between GP11 and GP2"
  expect headline_of("LHLHLH")
    == "High methane is not yet bounded, with 1 of 3 stretches still open"
  expect headline_of("LHLHL") == "High methane is bounded, in 2 separate stretches"
  expect headline_of("HHHHLHHHHHHH") == "High methane is bounded only by GP5"
  expect headline_of("HHHHSHHHHHHH") == "High methane may run right round the site"
}

// Walks out both ways from a probe, to see if the first readings that aren't passed are low and
// dry.
fn is_closed(sketch: Str, probe: Int) -> Bool {
  [1, 11].all(step => {
    var at = probe
    for _ in 0..12 {
      if sketch[at] is ('H' | 'F' | 'S') { at = (at + step) % 12 }
    }

    sketch[at] == 'L'
  })
}

test "the headline's words agree with a walk round the fence" (stops: [Stop; 12]) {
  sketch = stops.map(stop => stop.spot.letter).join("")
  highs = all_probes.filter(probe => sketch[probe] == 'H')
  open = highs.filter(probe => not is_closed(sketch, probe))
  var round = sketched(sketch), opening = "High methane", nearest = 99
  for probe, stop in stops {
    round.record(probe, :building(stop.building))
    meters = stop.meters else continue
    round.record(probe, :distance(meters))
    counts = if open.is_empty() { highs.has(probe) } else { open.has(probe) }
    if counts and stop.building != :nothing and meters < nearest {
      nearest = meters
      opening = "High methane {meters} m from a {stop.building.name}"
    }
  }

  said = headline(round.report())
  expect said.starts_with("{opening} is bounded") == (open.is_empty() and not highs.is_empty())
  expect ["is not yet bounded", "has not yet been traced", "may run right round"].any(
    verdict => said.starts_with("{opening} {verdict}")
  ) == not open.is_empty()
}
