import ./entry { Building }
import ./headline { headline, subhead }
import ./sketches { Stop, sketched }

fn summaries(report: Report) -> List<Text> {
  report.stretches.map(stretch => stretch_summary(report, stretch))
}

test "the story gives the nearest building, and the highest reading even if it's a repeat" {
  var round = sketched("LHHFSL")
  round.record(1, :building(:home))
  round.record(1, :distance(40))
  round.record(1, :repeat(6.5))
  round.record(2, :building(:school))
  round.record(2, :distance(15))
  expect headline(round.report()) == "Urgent: 6.5% methane at GP2, 40 m from a home"
  expect subhead(round.report()) == "High methane 15 m from a school is bounded between GP1 and GP6"

  // The five lengths of fence are 91, 93, 92, 95 and 97 m.
  expect summaries(round.report()) == [
    "GP2 and GP3 read above the 1.0% trigger, reaching 6.5% at GP2. A school stands 15 m from GP3. "
      + "GP4 was flooded, and can't count as low. GP5 was skipped, and can't count as low. "
      + "Both ends are closed by a low, dry reading, at GP1 and GP6, with about 470 m of fence between.",
  ]
}

// The probes that a paragraph names in the sentence that has these words, in order of number.
fn named_with(words: Str, paragraph: Str) -> List<Int> {
  sentence = paragraph.split_text(". ").list().first_where(it => it.contains(words)) else ""
  numbers = sentence.split_text("GP").list()[1..]
  all_probes
    .filter(probe => numbers.any(it => it.replace(",", " ").cut(' ').0 == "{probe + 1}"))
    .map(probe => Int(probe))
}

test "a paragraph has its own stretch's probes and building, and no other's" (stops: [Stop; 12]) {
  sketch = stops.map(stop => stop.spot.letter).join("")
  var round = sketched(sketch)
  for probe, stop in stops {
    round.record(probe, :building(stop.building))
    if stop.meters is some(meters) { round.record(probe, :distance(meters)) }
    if stop.was_left { round.record(probe, :had_to_leave) }
  }

  report = round.report()
  for stretch in report.stretches {
    said = stretch_summary(report, stretch)
    own = List.filled_by(12, probe => probe).filter(probe => stretch.has(probe))
    for (words, letter) in [("read above", "H"), ("flooded", "F"), ("skipped", "S")] {
      expect named_with(words, said) == own.filter(probe => stops[probe].spot.letter == letter)
    }

    built = own.filter(probe => sketch[probe] == 'H' and stops[probe].building != :nothing)
    expect named_with("left unfinished", said)
      == built.filter(probe => stops[probe].was_left and stops[probe].meters is none)

    nearest = built.filter_map(probe => stops[probe].meters).min()
    expect said.contains(" stands ") == (nearest is not none)
    meters = nearest else continue
    lowest = built.filter(probe => stops[probe].meters == meters)[0]
    expect said.contains("A {stops[lowest].building.name} stands {meters} m from GP{lowest + 1}.")
  }
}

test "a tie goes to GP1 in a stretch that runs on from GP12" {
  var round = sketched(each("HL.........H", "HL........LH"))
  for (probe, building) in [(11, Building.school), (0, Building.home)] {
    round.record(probe, :building(building))
    round.record(probe, :distance(20))
  }

  expect headline(round.report()).starts_with("High methane 20 m from a home ")
  expect summaries(round.report())[0].contains("A home stands 20 m from GP1.")
  expect summaries(round.report())[0].contains("reaching 4.0% at GP1.")

  round.record(11, :repeat(4.1))
  expect summaries(round.report())[0].contains("reaching 4.1% at GP12.")
}

test "an open stretch names the ends that it still needs" {
  expect summaries(sketched("uH").report())[0].ends_with("at or beyond GP1 and GP3.")
  expect summaries(sketched("LH").report())[0].ends_with("at or beyond GP3.")
}

test "a flooded probe's reading is not given as the highest" {
  var round = sketched("uF")
  round.record(1, :methane(0.9))
  expect quiet_summary(round.report()).starts_with("The highest usable reading is 0.2%, at GP1.")
}

test "the highest usable reading may be at any low probe, checked for water or not" {
  var round = sketched(each("uL", "Lu", "LL"))
  round.record(1, :methane(0.9))
  expect quiet_summary(round.report())
    == "The highest usable reading is 0.9%, at GP2. The site's trigger is 1.0%."
}
