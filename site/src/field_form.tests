import test_tabs { css, open_tab, role }
import ./read_back { answers, cross_section_says, left_out, map_notes }
import ./steps { click, correct_methane, enter, read_high, read_low, read_methane, skip }

with test_tabs

test "a low probe takes three answers, and the round moves on" {
  tab = open_tab("/")
  read_low(tab, "1.0")
  expect answers(tab) == ["Sampled", "1.0%", "Healthy"]
  expect tab.is_focused("Go to GP2")
}

test "a high reading grows the form" {
  tab = open_tab("/")
  click(tab, "Yes, sample it")
  expect tab.texts(css(".waiting span")) == ["Ground"]
  enter(tab, "Methane", "1.1")
  expect tab.is_focused(css("input"))
  expect tab.texts(css(".waiting span")) == ["Water", "Building", "Ground"]
}

test "the form sends her outward, past flooded and skipped probes, until both sides are closed" {
  tab = open_tab("/")
  read_high(tab, "4.2", "4.0")
  click(tab, "Go to GP12")
  read_low(tab, "0", water: "Flooded")
  expect tab.is_visible(
    "Work outward to GP11, at the top of Hag Wood. The gas has no known edge on that side."
  )
  click(tab, "Go to GP11")
  read_low(tab, "0.2", water: "Dry")
  click(tab, "Go to GP2")
  skip(tab)
  click(tab, "Go to GP3")
  read_low(tab, "0.3", water: "Dry")
  expect tab.is_visible("Next on the round is GP4, halfway down Orchard Road.")
}

test "once she has closed one side, the form doesn't tell her that it has no edge" {
  tab = open_tab("/")
  read_high(tab, "4.2", "4.0")
  click(tab, "Go to GP12")
  read_low(tab, "0", water: "Dry")
  expect tab.texts(css(".next-stop p"))
    == ["Work outward to GP2, at the Kiln Lane corner. The gas has no known edge on that side."]
}

test "a neighbor that was read earlier has to be checked for water" {
  tab = open_tab("/")
  read_low(tab, "0.2")
  click(tab, "Go to GP2")
  read_high(tab, "4.2", "4.0")
  expect tab.is_visible("GP1: Low, questions waiting")
  click(tab, "Go to GP1")
  tab.press("enter")
  expect tab.is_visible("GP1: Low, questions waiting")
  click(tab, "Dry")
  expect tab.is_visible("GP1: Low and dry") and tab.is_visible("Go to GP3")
}

test "a correction sets follow-ups aside, and changing back restores them, even after a reload" {
  tab = open_tab("/")
  read_high(tab, "4.2", "4.0", meters_to_home: "30")
  correct_methane(tab, "0.4")
  expect answers(tab) == ["Sampled", "0.4%", "Dead grass"]
  expect left_out(tab) == ["Repeat: 4.0%", "Water: Dry", "Building: A home", "Distance: 30 m"]
  tab.reload()
  correct_methane(tab, "4.2")
  expect answers(tab) == ["Sampled", "4.2%", "4.0%", "Dry", "A home", "30 m", "Dead grass"]
  expect tab.count(css(".set-aside")) == 0
}

test "a number that can't be read is refused, and stays in its field" {
  tab = open_tab("/")
  read_methane(tab, "420")
  expect tab.has_text(role(:alert), "from 0 to 100") and tab.value("Methane") == "420"
  expect answers(tab) == ["Sampled"]
}

test "the notes and the form follow a high probe as it's answered, and refuse a bad distance" {
  set_time_limit(120s)
  tab = open_tab("/")
  read_low(tab, "0.2")
  click(tab, "Go to GP2")
  read_methane(tab, "2.0")
  expect map_notes(tab)[..2] == [
    "GP1 · 0.2% Low, but it closes nothing until it's checked for water.",
    "GP2 · 2.0% High, and yet to be repeated.",
  ]

  enter(tab, "Repeat", "2.0")
  for choice in ["Flooded", "A school"] { click(tab, choice) }

  expect map_notes(tab)[1] == "GP2 · 2.0% High on both readings. Flooded. A school stands nearby."
  expect cross_section_says(
    tab,
    "A school stands nearby. A probe can't tell whether any gas has reached it.",
  )

  for distance in ["51", "2.5"] {
    enter(tab, "Distance", distance)
    expect tab.value("Distance") == distance and tab.is_visible("Enter whole meters, from 0 to 50.")
  }

  enter(tab, "Distance", "50")
  click(tab, "Healthy")
  expect tab.texts(css(".next-stop p")) == [
    "Go back to GP1, at the main gate. Its low reading can close that side only if the probe is dry.",
  ]
}

test "a change can be abandoned" {
  tab = open_tab("/")
  read_low(tab, "0.2")
  click(tab, "Change Methane")
  tab.type("Methane", "9")
  tab.press("escape")
  click(tab, "Change Methane")
  expect tab.value("Methane") == "0.2"
  click(tab, "Keep “0.2%”")
  expect answers(tab) == ["Sampled", "0.2%", "Healthy"]
}

test "two tabs add to the same round" {
  (first, second) = (open_tab("/"), open_tab("/"))
  click(first, "Yes, sample it")
  enter(second, "Methane", "0.3")
  click(first, "Healthy")
  expect answers(second) == ["Sampled", "0.3%", "Healthy"]
}

test "the form warns when a correction sets aside a high repeat" {
  (repeat, warnings) = each(("1.1", 1), ("1.0", 0))
  tab = open_tab("/")
  read_high(tab, "4.2", repeat)
  correct_methane(tab, "0.4")
  expect tab.count(css(".caution")) == warnings
}

test "the form warns when a skip sets aside a high reading, and still does once it has a reason" {
  (methane, warnings) = each(("1.1", 1), ("1.0", 0))
  tab = open_tab("/")
  read_methane(tab, methane)
  click(tab, "Change Access")
  skip(tab)
  expect tab.is_visible("GP1: Skipped") and tab.count(css(".caution")) == warnings
}
