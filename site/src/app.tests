// The page as a whole: a first round, random use, a phone and paper.
import random
import test_tabs { BrowserTab, css, open_tab, wait }
import ./read_back { headlines }
import ./steps { click, read_high, read_low }

with test_tabs

test "the round in README.md goes as it says" {
  set_time_limit(120s)
  tab = open_tab("/")
  read_low(tab, "0.2")
  click(tab, "Go to GP2")
  read_high(tab, "3.0", "3.2", meters_to_home: "20")
  expect headlines(tab) == ["High methane 20 m from a home has not yet been traced to its edges"]
  for press in ["Go to GP1", "Dry", "Go to GP3"] { click(tab, press) }

  read_low(tab, "0.1", water: "Dry")
  expect headlines(tab) == ["High methane 20 m from a home is bounded between GP1 and GP3"]
  expect tab.is_visible("Go to GP4")
}

test "no run of clicks and typing breaks the page" {
  set_time_limit(120s)
  tab = open_tab("/")
  click(tab, "See a worked example")
  tab.run_random_steps(150)
}

test "the page fits a phone" {
  tab = open_tab("/")
  tab.resize(340, 700)
  click(tab, "See a worked example")
  expect not tab.overflows_horizontally(css("html"))
}

test "a printout has the explainer and not the form" {
  tab = open_tab("/")
  expect tab.is_visible("Yes, sample it")
  tab.set_printing(true)
  expect tab.is_visible("The report") and not tab.is_visible("Yes, sample it")
}

// Where each drawing's words fall on a sheet of A4, in whole pixels from the explainer's corner.
fn printed_labels(tab: BrowserTab) -> List<(F64, F64)> {
  tab.resize(700, 800)
  tab.set_printing(true)
  corner = tab.bounding_box(css(".explainer"))
  labels = tab.bounding_boxes(css(".explainer svg text"))
  tab.set_printing(false)
  labels.map(box => ((box.x - corner.x).round(), (box.y - corner.y).round()))
}

test "paper gets the same drawings, however they were zoomed and moved on the screen" {
  set_time_limit(120s)
  var dice = random.new(1)
  tab = open_tab("/")
  click(tab, "See a worked example")
  untouched = printed_labels(tab)
  keys = ["+", "+", "-", "left", "right", "up", "down"]
  for _ in 0..8 {
    tab.resize(340 + dice.below(1100), 800)
    for _ in 0..3 {
      tab.press_in("Cutaway along the fence", keys[dice.below(keys.size)])
    }

    wait(1s)
    expect printed_labels(tab) == untouched
  }
}
