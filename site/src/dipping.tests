// What she finds when she dips a probe for water: It's dry, It's flooded and Not checked. Which Dry
// answers a correction sets aside is in follow_up_dry.tests.
import test_tabs { BrowserTab, css, open_tab }
import ./read_back { answers, both_offers, download, headlines, line, offers, water_question }
import ./steps { click, correct_methane, enter, read_high, read_low, read_methane, visit }

with test_tabs

test "she can say that a low probe is dry, once it has a reading" {
  tab = open_tab("/")
  click(tab, "Yes, sample it")
  expect offers(tab).is_empty()
  enter(tab, "Methane", "0.2")
  expect offers(tab) == both_offers
  for press in each(["It's dry", "Healthy"], ["Healthy", "It's dry"]) { click(tab, press) }

  expect offers(tab).is_empty() and tab.count(css(".set-aside")) == 0
  expect tab.is_focused("Go to GP2")
  expect headlines(tab) == ["No high methane so far, with 11 probes still to read"]
  expect download(tab)[1].join(",") == "GP1,Low and dry,0.2,,Dry,,,Healthy,,"
}

test "a probe that she found dry closes its end at once, until she takes that back" {
  set_time_limit(120s)
  tab = open_tab("/")
  read_low(tab, "0.2", water: "It's dry")
  click(tab, "Go to GP2")
  read_high(tab, "3.0", "3.0")
  expect line(tab, 1) == "GP1|Low and dry|0.2||Dry|||Healthy|Closed end|"
  click(tab, "Go to GP3")
  read_methane(tab, "0.1")
  expect tab.is_visible(water_question) and offers(tab).is_empty()
  click(tab, "Dry")
  click(tab, "Healthy")
  expect headlines(tab) == ["High methane is bounded between GP1 and GP3"]

  visit(tab, 1)
  click(tab, "Change Water")
  click(tab, "Not checked")
  expect line(tab, 1) == "GP1|Low|0.2|||||Healthy|Open end|"
  expect tab.is_visible(water_question) and offers(tab).is_empty()
  expect headlines(tab) == ["High methane has not yet been traced to its edges"]
  click(tab, "Flooded")
  expect tab.is_visible("Go to GP12")
}

test "a probe where she pressed neither offer is finished, until a search reaches it" {
  tab = open_tab("/")
  read_low(tab, "0.2")
  expect tab.is_visible("Round in progress · 1 of 12 probes finished")
  expect line(tab, 1) == "GP1|Low|0.2|||||Healthy||"
  click(tab, "Go to GP2")
  read_high(tab, "3.0", "3.0")
  expect line(tab, 1) == "GP1|Low|0.2|||||Healthy|Open end|" and tab.is_visible("Go to GP1")
}

test "a flood can be changed to Dry and then to Not checked, and both offers fit a phone" {
  tab = open_tab("/")
  visit(tab, 8)
  read_methane(tab, "1.0")
  for press in ["It's flooded", "Change Water", "Dry"] { click(tab, press) }

  expect line(tab, 8) == "GP8|Low and dry|1.0||Dry|||||"
  click(tab, "Change Water")
  click(tab, "Not checked")
  expect line(tab, 8) == "GP8|Low|1.0|||||||"

  tab.resize(340, 700)
  expect offers(tab) == both_offers and not tab.overflows_horizontally(css("html, .field-form"))
  (dry, flooded) = (tab.bounding_box("It's dry"), tab.bounding_box("It's flooded"))
  expect dry.y == flooded.y and dry.x + dry.width < flooded.x
}

test "dry probes in a quiet round mark no end, after a reload and in a second tab too" {
  set_time_limit(120s)
  first = open_tab("/")
  for number in 1..=12 {
    if number > 1 { click(first, "Go to GP{number}") }
    read_low(first, "0.2", water: if number <= 6 { some("It's dry") } else { none })
  }

  expect_half_dipped_round(first)
  first.reload()
  expect_half_dipped_round(first)
  expect_half_dipped_round(open_tab("/"))
}

fn expect_half_dipped_round(tab: BrowserTab) {
  for number in 1..=6 {
    expect line(tab, number) == "GP{number}|Low and dry|0.2||Dry|||Healthy||"
  }

  for number in 7..=12 {
    expect line(tab, number) == "GP{number}|Low|0.2|||||Healthy||"
  }

  expect tab.count(css(".map .closure, .map .notes li")) == 0
  expect tab.texts(css(".kicker, h1, .summary")) == [
    "Round complete",
    "Methane is at or below the trigger at all 12 probes",
    "The highest usable reading is 0.2%, at GP1. The site's trigger is 1.0%.",
  ]
}

test "a flood can be reported at a low probe, before and after its last answer" {
  tab = open_tab("/")
  click(tab, "Yes, sample it")
  expect not tab.is_visible("It's flooded")
  enter(tab, "Methane", "0.2")
  is_finished = each(false, true)
  if is_finished { click(tab, "Healthy") }
  click(tab, "It's flooded")
  if not is_finished { click(tab, "Healthy") }
  expect answers(tab) == ["Sampled", "0.2%", "Flooded", "Healthy"]
  expect not tab.is_visible("It's flooded") and tab.is_focused("Go to GP2")
}

test "a flood that she reports rules out the all-clear, and taking it back doesn't call it dry" {
  set_time_limit(120s)
  all_clear = "Methane is at or below the trigger at all 12 probes"
  tab = open_tab("/")
  for number in 1..=12 {
    if number > 1 { click(tab, "Go to GP{number}") }
    read_low(tab, "0.2")
  }

  expect tab.is_visible("Round complete") and tab.texts(css("h1")) == [all_clear]
  visit(tab, 7)
  click(tab, "It's flooded")
  expect tab.texts(css("h1")) == ["No high methane found, but 1 probe gave no usable reading"]
  expect line(tab, 7) == "GP7|Flooded|0.2||Flooded|||Healthy||"

  click(tab, "Change Water")
  click(tab, "Not checked")
  tab.reload()
  expect tab.texts(css("h1")) == [all_clear] and line(tab, 7) == "GP7|Low|0.2|||||Healthy||"
  expect tab.is_visible("It's flooded") and tab.count(css(".set-aside")) == 0

  visit(tab, 6)
  correct_methane(tab, "3.0")
  expect line(tab, 7) == "GP7|Low|0.2|||||Healthy|Open end|"
  visit(tab, 7)
  expect tab.is_visible("Has water flooded the probe?") and not tab.is_visible("It's flooded")
}

test "a flood outlasts the high reading that led to it, and the form says why" {
  tab = open_tab("/")
  read_high(tab, "4.2", "4.0")
  click(tab, "Change Water")
  click(tab, "Flooded")
  correct_methane(tab, "0.4")
  expect tab.is_visible("GP1: Flooded") and tab.count(css(".still-flooded")) == 1
  click(tab, "Change Water")
  click(tab, "Dry")
  expect tab.is_visible("GP1: Low and dry") and tab.count(css(".still-flooded")) == 0
}

test "where water has to be checked, taking back either answer asks the question again" {
  choices = css(".choices button")
  tab = open_tab("/")
  read_high(tab, "4.2", "4.0")
  visit(tab, 2)
  read_low(tab, "0.2", water: "Dry")
  visit(tab, each(1, 2))
  click(tab, "Change Water")
  expect tab.texts(choices) == ["Dry", "Flooded", "Not checked"]
  click(tab, each("Dry", "Flooded"))
  click(tab, "Change Water")
  expect tab.texts(choices) == ["Dry", "Flooded", "Not checked"]
  click(tab, "Not checked")
  expect tab.texts(choices) == ["Dry", "Flooded"]
  expect tab.is_visible("Round in progress · 1 of 12 probes finished")
}
