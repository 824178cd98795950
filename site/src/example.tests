// The worked example, which stands in for her own round and leaves it alone.
import test_tabs { css, open_tab }
import ./read_back { headlines, line }
import ./saves { saved_text }
import ./steps { click, enter, read_low, visit }

with test_tabs

test "the worked example does what its notice says, and can be walked to the end" {
  tab = open_tab("/")
  click(tab, "See a worked example")
  expect tab.texts(css(".verdict")) == ["Not bounded"]
  enter(tab, "Methane", "0.2")
  expect tab.texts(css(".verdict")) == ["Not bounded"]
  click(tab, "Dry")
  expect headlines(tab) == [
    "Urgent: 7.9% methane at GP4, 25 m from a home",
    "High methane 25 m from a home is bounded between GP2 and GP7",
  ]

  click(tab, "Healthy")
  for number in 8..=12 {
    click(tab, "Go to GP{number}")
    read_low(tab, "0")
  }

  expect tab.texts(css(".kicker")) == ["All 12 probes finished · call still due"]
  click(tab, "I reached them")
  expect tab.texts(css(".kicker")) == ["Round complete"]
  expect tab.is_visible("The round is complete. No probe has a question waiting.")
}

test "the example leaves her own round alone, even a half-typed number" {
  tab = open_tab("/")
  visit(tab, 7)
  click(tab, "Yes, sample it")
  tab.type("Methane", "0.")
  click(tab, "See a worked example")
  expect tab.value("Methane") == ""
  enter(tab, "Methane", "9")
  click(tab, "Back to my round")
  expect tab.value("Methane") == "0."
  tab.reload()
  expect tab.texts(css("h1")) == ["Is gas escaping from Hollin Pit? No probe has been read yet"]
}

test "a dry probe in the worked example changes neither headline, nor her own round" {
  tab = open_tab("/")
  read_low(tab, "0.2")
  saved = saved_text(tab)
  click(tab, "See a worked example")
  before = headlines(tab)
  visit(tab, 1)
  click(tab, "It's dry")
  expect line(tab, 1) == "GP1|Low and dry|0.0||Dry|||Healthy||"
  expect before.size == 2 and headlines(tab) == before
  expect tab.count(css(".map .closure")) == 1
  click(tab, "Back to my round")
  expect tab.is_visible("GP1: Low") and saved_text(tab) == saved
}

test "the example offers no new round, even once it has been answered" {
  tab = open_tab("/")
  read_low(tab, "0.2")
  expect tab.is_visible("New round")
  click(tab, "See a worked example")
  enter(tab, "Methane", "0.2")
  expect not tab.is_visible("New round")
}
