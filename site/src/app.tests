import random
import test_tabs { BrowserTab, css, open_tab, wait }
import ./read_back { headlines, masthead_dates }
import ./steps { click, enter, read_low, read_methane, visit }

with test_tabs

test "the worked example does what its notice says, and can be walked to the end" {
  tab = open_tab("/")
  click(tab, "See a worked example")
  expect tab.texts(css(".verdict")) == ["Not bounded"]
  enter(tab, "Methane", "0.2")
  expect tab.texts(css(".verdict")) == ["Not bounded"]
  click(tab, "Dry")
  expect headlines(tab) == [
    "Urgent: 7.9% methane at GP4, 25 m from a home",
    "High methane 25 m from a home is bounded between GP2 and GP7",
  ]

  click(tab, "Healthy")
  for number in 8..=12 {
    click(tab, "Go to GP{number}")
    read_low(tab, "0")
  }

  expect tab.texts(css(".kicker")) == ["All 12 probes finished · call still due"]
  click(tab, "I reached them")
  expect tab.texts(css(".kicker")) == ["Round complete"]
  expect tab.is_visible("The round is complete. No probe has a question waiting.")
}

test "the example leaves her own round alone, even a half-typed number" {
  tab = open_tab("/")
  visit(tab, 7)
  click(tab, "Yes, sample it")
  tab.type("Methane", "0.")
  click(tab, "See a worked example")
  expect tab.value("Methane") == ""
  enter(tab, "Methane", "9")
  click(tab, "Back to my round")
  expect tab.value("Methane") == "0."
  tab.reload()
  expect tab.texts(css("h1")) == ["Is gas escaping from Hollin Pit? No probe has been read yet"]
}

test "a new round asks first, and then erases everything" {
  tab = open_tab("/")
  read_low(tab, "0.2")
  click(tab, "New round")
  click(tab, "Cancel")
  expect tab.is_visible("GP1: Low")
  click(tab, "Change Ground")
  click(tab, "New round")
  click(tab, "Erase and start")
  expect tab.is_visible("GP1: Not read") and tab.count(css("time")) == 0
  click(tab, "Yes, sample it")
  expect tab.value("Methane") == "" and tab.is_focused(css("input"))
}

test "a round keeps the date of its first answer" {
  tab = open_tab("/")
  click(tab, "Yes, sample it")
  date = tab.texts(css("time"))
  wait(48h)
  enter(tab, "Methane", "0.2")
  expect date.size == 1 and masthead_dates(tab) == date + ["Mar 3, 2027"]
}

test "no run of clicks and typing breaks the page" {
  set_time_limit(120s)
  tab = open_tab("/")
  click(tab, "See a worked example")
  tab.run_random_steps(150)
}

// Every probe gets the longest note that there is.
fn fill_with_worst_case(tab: BrowserTab) {
  for number in 1..=12 {
    visit(tab, number)
    read_methane(tab, "{number * 8}")
    enter(tab, "Repeat", "0.8")
    click(tab, "Flooded")
    click(tab, "A workplace")
    enter(tab, "Distance", "50")
  }
}

test "the page fits a phone" {
  tab = open_tab("/")
  tab.resize(340, 700)
  click(tab, "See a worked example")
  expect not tab.overflows_horizontally(css("html"))
}

test "the map's notes don't overlap, even at their longest" {
  set_time_limit(120s)
  tab = open_tab("/")
  tab.resize(1280, 800)
  fill_with_worst_case(tab)
  for number in 1..6 {
    upper = tab.bounding_box(css(".notes li:nth-child({number})"))
    lower = tab.bounding_box(css(".notes li:nth-child({number + 1})"))
    expect upper.y + upper.height <= lower.y
  }
}

test "a printout has the explainer and not the form" {
  tab = open_tab("/")
  expect tab.is_visible("Yes, sample it")
  tab.set_printing(true)
  expect tab.is_visible("The report") and not tab.is_visible("Yes, sample it")
}

// Where each drawing's words fall on a sheet of A4, in whole pixels from the explainer's corner.
fn printed_labels(tab: BrowserTab) -> List<(F64, F64)> {
  tab.resize(700, 800)
  tab.set_printing(true)
  corner = tab.bounding_box(css(".explainer"))
  labels = tab.bounding_boxes(css(".explainer svg text"))
  tab.set_printing(false)
  labels.map(box => ((box.x - corner.x).round(), (box.y - corner.y).round()))
}

test "paper gets the same drawings, however they were zoomed and moved on the screen" {
  set_time_limit(120s)
  var dice = random.new(1)
  tab = open_tab("/")
  click(tab, "See a worked example")
  untouched = printed_labels(tab)
  keys = ["+", "+", "-", "left", "right", "up", "down"]
  for _ in 0..8 {
    tab.resize(340 + dice.below(1100), 800)
    for _ in 0..3 {
      tab.press_in("Cutaway along the fence", keys[dice.below(keys.size)])
    }

    wait(1s)
    expect printed_labels(tab) == untouched
  }
}
