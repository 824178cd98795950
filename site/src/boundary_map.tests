import test_tabs { BrowserTab, css, open_tab }
import ./read_back { headlines, map_notes }
import ./steps { click, correct_methane, enter, read_high, read_low, read_methane, skip, visit }

with test_tabs

// How the fence is drawn after each of these probes.
fn spans(tab: BrowserTab, numbers: [Int]) -> List<Text> {
  numbers.map(number => tab.attribute(css(".map [data-after='{number}']"), "data-span") else "")
}

fn chase(tab: BrowserTab) {
  read_high(tab, "4.2", "5.5", meters_to_home: "30")
  click(tab, "Go to GP12")
  read_low(tab, "0.1", water: "Flooded")
  click(tab, "Go to GP11")
  read_low(tab, "0.3", water: "Dry")
  click(tab, "Go to GP2")
  read_high(tab, "2.0", "0.8")
  click(tab, "Go to GP3")
  skip(tab)
}

test "the map shows each reading, and an end that stays open until it's closed" {
  tab = open_tab("/")
  chase(tab)
  expect tab.texts(css(".map .figure")) == ["5.5%", "2.0%", "0.3%"]
  expect map_notes(tab) == [
    "Urgent: GP1 · 5.5% High on both readings. A home stands 30 m away.",
    "GP2 · 2.0% The repeat fell to 0.8%.",
    "GP3 · skipped Gate locked, so it can't count as low.",
    "GP4 · not read The gas could reach past here, so this side is still open.",
    "GP11 · 0.3% Low and dry. This reading closes the stretch here.",
    "GP12 · flooded Water may be hiding gas, so it can't count as low.",
  ]
  expect spans(tab, [10, 11, 12, 1, 2, 3, 4])
    == ["quiet", "possible", "possible", "gas", "possible", "open", "quiet"]
  expect tab.count(css(".map .cloud")) == 2 and tab.count(css(".map .closure")) == 1
  expect tab.count(css(".map [data-probe='1'] [data-building=home]")) == 1
  expect tab.texts(css(".verdict")) == ["Not bounded"]

  click(tab, "Go to GP4")
  read_low(tab, "1.0", water: "Dry")
  expect spans(tab, [3, 4]) == ["possible", "quiet"] and tab.count(css(".map .closure")) == 2
  expect headlines(tab) == [
    "Urgent: 5.5% methane at GP1, 30 m from a home",
    "High methane 30 m from a home is bounded between GP11 and GP4",
  ]
  expect tab.texts(css(".verdict")) == ["Bounded"]
}

test "a correction takes its gas and its building off the map" {
  tab = open_tab("/")
  read_high(tab, "4.2", "5.5", meters_to_home: "30")
  correct_methane(tab, "0.4")
  expect tab.texts(css(".map .figure")) == ["0.4%"]
  expect tab.count(css(".map .cloud, .map .building, .map .notes li")) == 0
}

test "a probe on the map opens its form" {
  tab = open_tab("/")
  click(tab, css(".map [data-probe='7']"))
  expect tab.texts(css(".field-form h2")) == ["GP7 on the brook bank"]
  expect tab.count(css(".map [data-probe='7'] .here")) == 1
}

test "the margins explain the round until there is a reading" {
  tab = open_tab("/")
  expect tab.is_visible("Start at the gate")
  read_low(tab, "0.1")
  expect not tab.is_visible("Start at the gate")
}

test "a low neighbor is drawn as an open end until it's checked for water" {
  tab = open_tab("/")
  read_low(tab, "0.1")
  click(tab, "Go to GP2")
  read_high(tab, "4.2", "4.0")
  expect spans(tab, [1]) == ["open"] and tab.count(css(".map .closure")) == 0
  click(tab, "Go to GP1")
  click(tab, "Dry")
  expect spans(tab, [1]) == ["possible"] and tab.count(css(".map .closure")) == 1
}

test "the map says that its buildings aren't placed to scale, on a phone and on paper too" {
  tab = open_tab("/")
  click(tab, "See a worked example")
  for (width, is_printing) in [(1280, false), (340, false), (700, true)] {
    tab.resize(width, 800)
    tab.set_printing(is_printing)
    expect tab.has_text(css(".map"), "Buildings aren't placed to scale.")
  }
}

// Every probe gets the longest note that there is.
fn fill_with_worst_case(tab: BrowserTab) {
  for number in 1..=12 {
    visit(tab, number)
    read_methane(tab, "{number * 8}")
    enter(tab, "Repeat", "0.8")
    click(tab, "Flooded")
    click(tab, "A workplace")
    enter(tab, "Distance", "50")
  }
}

test "the map's notes don't overlap, even at their longest" {
  set_time_limit(120s)
  tab = open_tab("/")
  tab.resize(1280, 800)
  fill_with_worst_case(tab)
  for number in 1..6 {
    upper = tab.bounding_box(css(".notes li:nth-child({number})"))
    lower = tab.bounding_box(css(".notes li:nth-child({number + 1})"))
    expect upper.y + upper.height <= lower.y
  }
}
