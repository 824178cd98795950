// The page as a whole: random use, a phone and paper.
import random
import test_tabs { BrowserTab, css, open_tab, wait }
import ./steps { click }

with test_tabs

test "no run of clicks and typing breaks the page" {
  set_time_limit(120s)
  tab = open_tab("/")
  click(tab, "See a worked example")
  tab.run_random_steps(150)
}

test "the page fits a phone" {
  tab = open_tab("/")
  tab.resize(340, 700)
  click(tab, "See a worked example")
  expect not tab.overflows_horizontally(css("html"))
}

test "a printout has the explainer and not the form" {
  tab = open_tab("/")
  expect tab.is_visible("Yes, sample it")
  tab.set_printing(true)
  expect tab.is_visible("The report") and not tab.is_visible("Yes, sample it")
}

// Where each drawing's words fall on a sheet of A4, in whole pixels from the explainer's corner.
fn printed_labels(tab: BrowserTab) -> List<(F64, F64)> {
  tab.resize(700, 800)
  tab.set_printing(true)
  corner = tab.bounding_box(css(".explainer"))
  labels = tab.bounding_boxes(css(".explainer svg text"))
  tab.set_printing(false)
  labels.map(box => ((box.x - corner.x).round(), (box.y - corner.y).round()))
}

test "paper gets the same drawings, however they were zoomed and moved on the screen" {
  set_time_limit(120s)
  var dice = random.new(1)
  tab = open_tab("/")
  click(tab, "See a worked example")
  untouched = printed_labels(tab)
  keys = ["+", "+", "-", "left", "right", "up", "down"]
  for _ in 0..8 {
    tab.resize(340 + dice.below(1100), 800)
    for _ in 0..3 {
      tab.press_in("Cutaway along the fence", keys[dice.below(keys.size)])
    }

    wait(1s)
    expect printed_labels(tab) == untouched
  }
}
