import test_tabs { BrowserTab, css, open_tab }
import ./entry { Answer }
import ./example { example_round }
import ./read_back { download, download_name, line }
import ./saves { open_round }
import ./sketches { school_round }
import ./steps {
  click, correct_methane, enter, open_screen, read_high, read_low, read_methane, skip, visit,
}

with test_tabs

test "the report lists what applies, and drops the follow-ups of a corrected reading" {
  tab = open_tab("/")
  read_high(tab, "4.2", "3.9", meters_to_home: "30")
  click(tab, "Go to GP12")
  read_low(tab, "0.3", water: "Dry")
  click(tab, "Go to GP2")
  skip(tab)
  expect line(tab, 1) == "GP1|High|4.2|3.9|Dry|A home|30|Dead grass|Not bounded|"
  expect line(tab, 2) == "GP2|Skipped: gate locked|||||||Not bounded|"
  expect line(tab, 3) == "GP3|Not read|||||||Open end|"
  expect line(tab, 12) == "GP12|Low and dry|0.3||Dry|||Healthy|Closed end|"

  click(tab, "Go to GP3")
  read_low(tab, "0", water: "Dry")
  expect line(tab, 2) == "GP2|Skipped: gate locked|||||||Bounded|"

  visit(tab, 1)
  correct_methane(tab, "0.4")
  expect line(tab, 1) == "GP1|Low|0.4|||||Dead grass||"
  expect line(tab, 12) == "GP12|Low|0.3|||||Healthy||"
}

test "the downloaded file has the report's rows, and nothing that was set aside" {
  tab = open_tab("/")
  read_high(tab, "4.2", "3.9", meters_to_home: "30")
  before = download(tab)
  correct_methane(tab, "0.4")
  after = download(tab)
  expect before[0].join(",")
    == "Probe,Result,Methane %,Repeat %,Water,Building,Meters,Ground,Stretch,Action"
  expect before[1].join(",") == "GP1,High,4.2,3.9,Dry,A home,30,Dead grass,Not bounded,"
  expect after[1].join(",") == "GP1,Low,0.4,,,,,Dead grass,,"
  expect after.size == 13
}

test "before any answer, the file has no date and twelve unread probes" {
  tab = open_tab("/")
  expect download_name(tab) == "probe-round.csv"
  expect download(tab)[1..].map(row => row.join(","))
    == List.filled_by(12, probe => "GP{probe + 1},Not read,,,,,,,,")
}

test "a downloaded example can't be taken for a real round" {
  tab = open_tab("/")
  read_low(tab, "0.1")
  expect download_name(tab) == "probe-round-2027-03-01.csv"
  click(tab, "See a worked example")
  expect download_name(tab) == "probe-round-example.csv"
}

// Whether all of the report can be read without scrolling it, or the page, sideways.
fn is_in_sight(tab: BrowserTab) -> Bool {
  not tab.overflows_horizontally(css("html, .report, .report :is(th, td)"))
}

test "a phone shows all of each probe's answers" {
  tab = open_tab("/")
  tab.resize(each(340, 390), 800)
  click(tab, "See a worked example")
  expect is_in_sight(tab)
  expect line(tab, 4) == "GP4|High|7.4|7.9|Dry|A home|25|Dead grass|Not bounded|Call due"
  expect line(tab, 7) == "GP7|Not read|Open end"
}

// The worked example has every kind of row, and this adds each column's longest answer. It's
// opened as her own round, so that its call has a time.
fn open_widest_report(is_touch: Bool = false) -> BrowserTab {
  var round = example_round()
  for answer in [Answer.access(:sampled), :methane(2.0), :ground(:healthy)] {
    round.record(11, answer)
  }

  tab = open_round(round, is_touch: is_touch)
  visit(tab, 7)
  enter(tab, "Methane", "100")
  enter(tab, "Repeat", "100")
  click(tab, "Flooded")
  click(tab, "A workplace")
  enter(tab, "Distance", "50")
  click(tab, "Cracked soil")
  click(tab, "I reached them")
  click(tab, "Go to GP8")
  click(tab, "No, skip it")
  click(tab, "Unsafe to reach")
  click(tab, "Go to GP9")
  read_methane(tab, "100")
  click(tab, "I had to leave")
  tab
}

fn without_blanks(cells: [Text]) -> List<Text> { cells.filter(cell => not cell.is_empty()) }

test "from 340 pixels up, every answer in the CSV is in sight, by mouse and by touch" {
  set_time_limit(120s)
  tab = open_widest_report(is_touch: each(false, true))
  rows = download(tab)[1..].map(row => without_blanks(row).join(" "))

  // The page stops growing at 1,472 pixels. The table is tightest where it takes over from cards.
  for width in List.filled_by(115, step => 340 + 10 * step) + [829, 845, 846, 1258, 1259, 1275] {
    tab.resize(width, 800)
    expect (width, is_in_sight(tab)) == (width, true)
    expect tab.texts(css(".report tbody tr")) == rows
  }
}

test "a card labels each answer with its heading in the CSV" {
  set_time_limit(120s)
  tab = open_widest_report()
  sheet = download(tab)
  tab.resize(340, 800)
  for column, heading in sheet[0] {
    expect tab.texts(css(".report td[data-label='{heading}']"))
      == without_blanks(sheet[1..].map(row => row[column]))
  }

  // A style draws each label to the left of its answer, and it vanishes if it has no room there.
  cells = tab.bounding_boxes(css(".report td:not(:first-child)"))
  for at, answer in tab.bounding_boxes(css(".report td:not(:first-child) span")) {
    expect answer.x - cells[at].x >= 80.0
  }
}

test "a wide screen and paper have the CSV's table, cell for cell" {
  set_time_limit(120s)
  tab = open_widest_report()
  cells = download(tab).flat_map(row => row)

  // A sheet of A4 is narrow enough that a screen would show cards.
  for (width, is_printing) in [(1280, false), (700, true)] {
    tab.resize(width, 800)
    tab.set_printing(is_printing)
    expect tab.texts(css(".report :is(th, td)")) == cells
    expect is_in_sight(tab)
  }
}

test "Action is in the CSV, and in sight on each screen and on paper" {
  set_time_limit(120s)
  tab = open_round(school_round())
  click(tab, "I reached them")
  sheet = download(tab)
  expect sheet.map(row => row[9]).join("|") == "Action|||||Reported 2027-03-01 09:00|||||||"
  for (width, is_printing) in [(340, false), (1024, false), (1366, false), (700, true)] {
    tab.resize(width, 800)
    tab.set_printing(is_printing)
    expect (width, is_in_sight(tab)) == (width, true)
    expect line(tab, 5) == sheet[5].join("|")
  }
}

test "a tablet shows the whole of Action" {
  set_time_limit(120s)
  tab = open_screen(834, 800, true)
  read_methane(tab, "7.0")
  enter(tab, "Repeat", "8.0")
  for choice in ["Flooded", "A workplace"] { click(tab, choice) }

  enter(tab, "Distance", "20")
  for press in ["Healthy", "I reached them", "Go to GP12", "No, skip it", "Overgrown"] {
    click(tab, press)
  }

  for width in [830, 834, 844, 880, 1260, 1280, 1300] {
    tab.resize(width, 800)
    expect (width, is_in_sight(tab)) == (width, true)
    report = tab.bounding_box(css(".report"))
    words = tab.bounding_boxes(css(".report [data-label=Action] b"))
    expect words.size == 3 and words.all(word => word.x + word.width <= report.x + report.width)
  }
}
