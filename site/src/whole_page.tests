// No claim says what a view draws. So these read back each place that tells a reader whether a
// stretch is bounded, and compare it with a plain walk round the sketch.
import json
import test_tabs { BrowserTab, css, open_tab }
import ./entry { Tenths }
import ./read_back { download }
import ./saves { put_save }
import ./sketches { Spot, sketched }

with test_tabs

// Both are in tenths of a percent, and are used only where the sketch is high.
type High = Int where 11 <= it <= 1000
type Repeat = Int where 0 <= it <= 1000
data Readings { first: High, repeat: Repeat }

// A stretch's probes, and the two beside it. It has no ends if it goes right round.
data Run { probes: List<Int>, ends: List<Int>, is_closed: Bool }

fn runs_in(sketch: Str) -> List<Run> {
  var runs = List<Run>()
  for high in 0..12 {
    if sketch[high] != 'H' or runs.any(run => run.probes.has(high)) { continue }
    var probes: List<Int> = [high], ends = List<Int>()
    for direction in [11, 1] {
      for steps in 1..12 {
        at = (high + direction * steps) % 12
        if sketch[at] is not ('H' | 'F' | 'S') {
          ends.push(at)
          break
        }

        probes.push(at)
      }
    }

    runs.push(Run { probes, ends, is_closed: ends.count(end => sketch[end] == 'L') == 2 })
  }

  runs
}

fn Run.verdict(self) -> Text {
  if @is_closed { "Bounded" } else { "Not bounded" }
}

fn part_of(sketch: Str, probe: Int) -> Text {
  runs = runs_in(sketch)
  if runs.first_where(run => run.probes.has(probe)) is some(run) { return run.verdict() }
  if not runs.any(run => run.ends.has(probe)) { return "" }
  if sketch[probe] == 'L' { "Closed end" } else { "Open end" }
}

fn fence_after(sketch: Str, probe: Int) -> Text {
  posts = [probe, (probe + 1) % 12]
  if not runs_in(sketch).any(run => posts.any(post => run.probes.has(post))) { return "quiet" }
  if posts.all(post => sketch[post] == 'H') { return "gas" }
  if posts.any(post => part_of(sketch, post) == "Open end") { "open" } else { "possible" }
}

fn check_paragraphs(tab: BrowserTab, sketch: Str, readings: [Readings]) {
  runs = runs_in(sketch)
  expect tab.texts(css(".verdict")) == runs.map(run => run.verdict())
  expect tab.texts(css(".verdict.bounded"))
    == runs.filter(run => run.is_closed).map(run => run.verdict())
  for index, paragraph in tab.texts(css(".summary:has(.verdict)")) {
    run = runs[index]
    highs = run.probes.filter(probe => sketch[probe] == 'H')
    top = highs.map(probe => max(readings[probe].first, readings[probe].repeat)).max() else 0
    expect paragraph.contains("reaching {top / 10}.{top % 10}%")

    named = run.ends.filter(end => run.is_closed or sketch[end] != 'L').map(end => "GP{end + 1}")
    names = if named is [one, other] and one == other { one } else { named.join(" and ") }
    expect paragraph.contains("closed by a low, dry reading, at {names},") == run.is_closed
    expect paragraph.ends_with("at or beyond {names}.") == not (run.is_closed or named.is_empty())
  }
}

// Between them, the words under the headline name each flooded or skipped probe once, as what it
// is.
fn check_gaps(tab: BrowserTab, sketch: Str) {
  summaries = tab.texts(css(".summary"))
  sentences = summaries.join(" ").split_text(". ").list()
  for (letter, words) in [("F", "flooded, and can't"), ("S", "skipped, and can't")] {
    named = sentences
      .filter(sentence => sentence.contains(words))
      .flat_map(sentence => sentence.replace(",", "").words().list().filter_map(probe_named))
    expect named.sorted()
      == List.filled_by(12, probe => probe).filter(it => sketch[it] == letter[0])
  }

  runs = runs_in(sketch)
  has_gap_elsewhere = List
    .filled_by(12, probe => probe)
    .any(probe => sketch[probe] is ('F' | 'S') and not runs.any(run => run.probes.has(probe)))
  expect summaries.find_where(summary => summary.starts_with("Elsewhere, GP"))
    == if has_gap_elsewhere and not runs.is_empty() { some(runs.size) } else { none }
}

fn probe_named(word: Str) -> Int? { (try (try word.strip_prefix("GP")).to_int()) - 1 }

fn check_report(tab: BrowserTab, sketch: Str) {
  sheet = download(tab)
  expect sheet[1..].map(row => row[8]) == List.filled_by(12, probe => part_of(sketch, probe))
  for probe, row in sheet[1..] {
    expect (row[1] == "Low and dry") == (sketch[probe] == 'L')
    expect (row[4] == "Dry") == (sketch[probe] is ('L' | 'H'))
    expect tab.texts(css(".report tbody tr:nth-child({probe + 1}) span"))
      == row.filter(cell => not cell.is_empty())
  }
}

fn check_map(tab: BrowserTab, sketch: Str) {
  for probe in 0..12 {
    expect tab.attribute(css(".map [data-after='{probe + 1}']"), "data-span")
      == fence_after(sketch, probe)
    expect tab.count(css(".map [data-probe='{probe + 1}'] .closure"))
      == Int(part_of(sketch, probe) == "Closed end")
    for dot in [".map [data-probe='{probe + 1}']", ".strip button:nth-child({probe + 1})"] {
      expect (tab.attribute(css(dot), "data-status") == "sound_low") == (sketch[probe] == 'L')
    }
  }
}

fn check_cutaway(tab: BrowserTab, sketch: Str) {
  // The columns are 70 apart, from x = 40.
  columns = tab.texts(css(".fence-cutaway .name")).map(name => (name[2..].to_int() else 0) - 1)
  for column, probe in columns[..12] {
    expect columns[column + 1] == (probe + 1) % 12
    expect tab.attribute(css(".fence-cutaway .span[x='{40 + 70 * column}']"), "data-span")
      == fence_after(sketch, probe)
  }

  runs = runs_in(sketch)
  expect tab.texts(css(".bracket")).map(caption => Text(caption.cut(',').0))
    == runs.map(run => run.verdict())
  expect tab.count(css(".bracket.bounded .closed")) == 2 * runs.count(run => run.is_closed)
  expect tab.count(css(".bracket.bounded .open")) == 0
  for run in runs {
    [before, after] = run.ends else {
      expect tab.count(css(".bracket .open")) == 2
      continue
    }

    (left, right) =
      (columns.find(before) else -1, columns.find_last_where(it => it == after) else -1)
    for (end, x, facing) in [(before, 42 + 70 * left, -1), (after, 38 + 70 * right, 1)] {
      mark = css(".bracket [transform='translate({x} -68) scale({facing} 1)']")
      (class, shape) = if sketch[end] == 'L' {
        ("closed", "M0-8V14")
      } else {
        ("open", "M-9-7 0 0-9 7")
      }

      expect tab.attribute(mark, "class") == class and tab.attribute(mark, "d") == shape
    }
  }
}

fn check_page(sketch: Str, readings: [Readings]) {
  var round = sketched(sketch)
  for probe, taken in readings {
    if sketch[probe] != 'H' { continue }
    round.record(probe, :methane(Tenths.units(taken.first)))
    round.record(probe, :repeat(Tenths.units(taken.repeat)))
  }

  tab = open_tab("/")
  put_save(tab, "\{\"round\":{json.encode(round)}}")
  check_paragraphs(tab, sketch, readings)
  check_gaps(tab, sketch)
  check_report(tab, sketch)
  check_map(tab, sketch)
  check_cutaway(tab, sketch)
}

test "the whole page agrees with a walk round the fence" (
  spots: [Spot; 12],
  readings: [Readings; 12],
) {
  set_time_limit(120s)
  check_page(spots.map(spot => spot.letter).join(""), readings)
}

test "the whole page agrees with it on rounds that chance seldom makes" {
  set_time_limit(120s)
  sketch = each(
    "............",
    "LLFLLSLLLLLL",
    "HHHHHHHHHHHH",
    "FFFFFHSSSSSS",
    "HHHHLHHHHHHH",
    "uHHHHHHHHHHH",
    "HHHHHHHHHHH.",
    "HLHLHLHLHLHL",
    "HuHLH.HLHLHu",
    "HSLLHL..uFHH",
    "LHLSSSSSSSSS",
  )
  check_page(sketch, List.filled_by(12, probe => Readings {
    first: 11 + probe * 7 % 12,
    repeat: probe * 5 % 12 * 3,
  }))
}
