import ./entry { Building }
import ./sketches { Spot, sketched }

fn headline_of(sketch: Str) -> Text { headline(sketched(sketch).report()) }

fn summaries(report: Report) -> List<Text> {
  report.stretches.map(stretch => stretch_summary(report, stretch))
}

test "a quiet round is only called clear when every probe was read" {
  expect headline_of("uuuuuuuuuuu.") == "No high methane so far, with 1 probe still to read"
  expect headline_of("uuuuuuuuuuuu") == "Methane is at or below the trigger at all 12 probes"
  expect headline_of("uuSuuuuFuuuu") == "No high methane found, but 2 probes gave no usable reading"
  expect headline_of("SSSSSSSSSSSS") == "No probe gave a usable reading"
}

test "the headline says whether the extent is known" {
  expect headline_of("LHF") == "High methane has not yet been traced to its edges"
  expect headline_of("LHFL") == "High methane is bounded between GP1 and GP4"
  expect headline_of("HL........LH") == "High methane is bounded between GP11 and GP2"
  expect headline_of("LHLHLH")
    == "High methane is not yet bounded, with 1 of 3 stretches still open"
  expect headline_of("LHLHL") == "High methane is bounded, in 2 separate stretches"
  expect headline_of("HHHHLHHHHHHH") == "High methane is bounded only by GP5"
  expect headline_of("HHHHSHHHHHHH") == "High methane may run right round the site"
}

test "the story gives the nearest building, and the highest reading even if it's a repeat" {
  var round = sketched("LHHFSL")
  round.record(1, :building(:home))
  round.record(1, :distance(40))
  round.record(1, :repeat(6.5))
  round.record(2, :building(:school))
  round.record(2, :distance(15))
  expect headline(round.report()) == "Urgent: 6.5% methane at GP2, 40 m from a home"
  expect subhead(round.report()) == "High methane 15 m from a school is bounded between GP1 and GP6"

  // The five lengths of fence are 91, 93, 92, 95 and 97 m.
  expect summaries(round.report()) == [
    "GP2 and GP3 read above the 1.0% trigger, reaching 6.5% at GP2. A school stands 15 m from GP3. "
      + "GP4 was flooded, and can't count as low. GP5 was skipped, and can't count as low. "
      + "Both ends are closed by a low, dry reading, at GP1 and GP6, with about 470 m of fence between.",
  ]
}

// With so few distances, ties are common.
type Paces = Int where 0 <= it <= 2
data Stop { spot: Spot, building: Building, meters: Paces?, was_left: Bool }

// Walks out both ways from a probe, to see if the first readings that aren't passed are low and
// dry.
fn is_closed(sketch: Str, probe: Int) -> Bool {
  [1, 11].all(step => {
    var at = probe
    for _ in 0..12 {
      if sketch[at] is ('H' | 'F' | 'S') { at = (at + step) % 12 }
    }

    sketch[at] == 'L'
  })
}

test "the headline's words agree with a walk round the fence" (stops: [Stop; 12]) {
  sketch = stops.map(stop => stop.spot.letter).join("")
  highs = all_probes.filter(probe => sketch[probe] == 'H')
  open = highs.filter(probe => not is_closed(sketch, probe))
  var round = sketched(sketch), opening = "High methane", nearest = 99
  for probe, stop in stops {
    round.record(probe, :building(stop.building))
    meters = stop.meters else continue
    round.record(probe, :distance(meters))
    counts = if open.is_empty() { highs.has(probe) } else { open.has(probe) }
    if counts and stop.building != :nothing and meters < nearest {
      nearest = meters
      opening = "High methane {meters} m from a {stop.building.name}"
    }
  }

  said = headline(round.report())
  expect said.starts_with("{opening} is bounded") == (open.is_empty() and not highs.is_empty())
  expect ["is not yet bounded", "has not yet been traced", "may run right round"].any(
    verdict => said.starts_with("{opening} {verdict}")
  ) == not open.is_empty()
}

// The probes that a paragraph names in the sentence that has these words, in order of number.
fn named_with(words: Str, paragraph: Str) -> List<Int> {
  sentence = paragraph.split_text(". ").list().first_where(it => it.contains(words)) else ""
  numbers = sentence.split_text("GP").list()[1..]
  all_probes
    .filter(probe => numbers.any(it => it.replace(",", " ").cut(' ').0 == "{probe + 1}"))
    .map(probe => Int(probe))
}

test "a paragraph has its own stretch's probes and building, and no other's" (stops: [Stop; 12]) {
  sketch = stops.map(stop => stop.spot.letter).join("")
  var round = sketched(sketch)
  for probe, stop in stops {
    round.record(probe, :building(stop.building))
    if stop.meters is some(meters) { round.record(probe, :distance(meters)) }
    if stop.was_left { round.record(probe, :had_to_leave) }
  }

  report = round.report()
  for stretch in report.stretches {
    said = stretch_summary(report, stretch)
    own = List.filled_by(12, probe => probe).filter(probe => stretch.has(probe))
    for (words, letter) in [("read above", "H"), ("flooded", "F"), ("skipped", "S")] {
      expect named_with(words, said) == own.filter(probe => stops[probe].spot.letter == letter)
    }

    built = own.filter(probe => sketch[probe] == 'H' and stops[probe].building != :nothing)
    expect named_with("left unfinished", said)
      == built.filter(probe => stops[probe].was_left and stops[probe].meters is none)

    nearest = built.filter_map(probe => stops[probe].meters).min()
    expect said.contains(" stands ") == (nearest is not none)
    meters = nearest else continue
    lowest = built.filter(probe => stops[probe].meters == meters)[0]
    expect said.contains("A {stops[lowest].building.name} stands {meters} m from GP{lowest + 1}.")
  }
}

test "a tie goes to GP1 in a stretch that runs on from GP12" {
  var round = sketched(each("HL.........H", "HL........LH"))
  for (probe, building) in [(11, Building.school), (0, Building.home)] {
    round.record(probe, :building(building))
    round.record(probe, :distance(20))
  }

  expect headline(round.report()).starts_with("High methane 20 m from a home ")
  expect summaries(round.report())[0].contains("A home stands 20 m from GP1.")
  expect summaries(round.report())[0].contains("reaching 4.0% at GP1.")

  round.record(11, :repeat(4.1))
  expect summaries(round.report())[0].contains("reaching 4.1% at GP12.")
}

test "an open stretch names the ends that it still needs" {
  expect summaries(sketched("uH").report())[0].ends_with("at or beyond GP1 and GP3.")
  expect summaries(sketched("LH").report())[0].ends_with("at or beyond GP3.")
}

test "a flooded probe's reading is not given as the highest" {
  var round = sketched("uF")
  round.record(1, :methane(0.9))
  expect quiet_summary(round.report()).starts_with("The highest usable reading is 0.2%, at GP1.")
}

test "the highest usable reading may be at any low probe, checked for water or not" {
  var round = sketched(each("uL", "Lu", "LL"))
  round.record(1, :methane(0.9))
  expect quiet_summary(round.report())
    == "The highest usable reading is 0.9%, at GP2. The site's trigger is 1.0%."
}

test "a probe that the search reopens no longer counts as finished" {
  expect progress(sketched("uuH").report(), []) == "Round in progress · 2 of 12 probes finished"
  expect progress(sketched("uLHLuuSuuuuu").report(), []) == "Round complete"
}
