// A draft is a number that she has typed and not yet recorded.
import random
import test_tabs { BrowserTab, css, open_tab }
import ./saves { put_save, saved_text }
import ./steps { click, correct_methane, enter, read_high, read_low, skip, visit }

with test_tabs

test "a half-typed number stays with its own probe" {
  tab = open_tab("/")
  click(tab, "Yes, sample it")
  tab.type("Methane", "2.")
  visit(tab, 2)
  click(tab, "Yes, sample it")
  expect tab.value("Methane") == ""
  visit(tab, 1)
  expect tab.value("Methane") == "2."
}

test "a draft outlasts a reload" {
  tab = open_tab("/")
  click(tab, "Yes, sample it")
  tab.type("Methane", "4.2")
  tab.reload()
  expect tab.value("Methane") == "4.2"
}

test "a number that was half typed in an erased round doesn't turn up in the next" {
  (first, second) = (open_tab("/"), open_tab("/"))
  click(first, "Yes, sample it")
  first.type("Methane", "0.2")
  eraser = each(first, second)
  click(eraser, "New round")
  click(eraser, "Erase and start")
  click(first, "Yes, sample it")
  expect first.value("Methane") == ""
}

test "a draft doesn't turn up in a round that was begun the same day, while its tab was away" {
  tab = open_tab("/")
  click(tab, "Yes, sample it")
  next_round = saved_text(tab)
  enter(tab, "Methane", "4.2")
  tab.type("Repeat", "0.2")

  // A tab that comes back from the browser's history hears only the latest save.
  put_save(tab, next_round)
  enter(tab, "Methane", "6")
  expect tab.value("Repeat") == ""
}

test "a draft doesn't stand in for the reading that another tab has since recorded" {
  (first, second) = (open_tab("/"), open_tab("/"))
  click(first, "Yes, sample it")
  first.type("Methane", "0.2")
  enter(second, "Methane", "9")
  click(first, "Change Methane")
  expect first.value("Methane") == "9.0"
}

fn begin_correction() -> BrowserTab {
  tab = open_tab("/")
  read_low(tab, "0.4")
  click(tab, "Change Methane")
  tab.type("Methane", "4.0")
  tab
}

test "a half-typed correction is still open after a look at another probe" {
  tab = begin_correction()
  visit(tab, 2)
  visit(tab, 1)
  expect open_field(tab) == "Methane" and tab.value("Methane") == "4.0"
}

test "a correction stays open though she has emptied its field" {
  tab = begin_correction()
  tab.type("Methane", "")
  for number in [2, 1] { visit(tab, number) }

  expect open_field(tab) == "Methane" and tab.value("Methane") == ""
}

test "a half-typed correction comes back after another answer has been corrected" {
  tab = begin_correction()
  click(tab, "Change Ground")
  click(tab, "Dead grass")
  expect open_field(tab) == "Methane" and tab.value("Methane") == "4.0"
}

test "the form sends her back to a half-typed correction before it ends the round" {
  tab = begin_correction()
  for number in 2..=12 {
    visit(tab, number)
    skip(tab)
  }

  expect tab.texts(css(".next-stop p")) == ["Questions are still waiting at GP1, at the main gate."]
  click(tab, "Go to GP1")
  click(tab, "Keep “0.4%”")
  expect tab.is_visible("The round is complete. No probe has a question waiting.")
}

test "a draft holds nothing up while its question doesn't apply, and is back when it does" {
  tab = open_tab("/")
  read_high(tab, "4.2", "4.0")
  click(tab, "Change Repeat")
  tab.type("Repeat", "5")
  correct_methane(tab, "0.4")
  expect tab.is_visible("GP1: Low") and tab.is_visible("Go to GP2")
  correct_methane(tab, "4.2")
  expect open_field(tab) == "Repeat" and tab.value("Repeat") == "5"
}

// What belongs in each number's field, by its probe's number and its label.
data Fields { recorded: Map<(Int, Text), Text>, drafts: Map<(Int, Text), Text>, at: Int }

// GP1 has every number to correct, and GP2 is waiting for its first.
fn begin_round(tab: BrowserTab) -> Fields {
  read_high(tab, "60", "70", meters_to_home: "1")
  visit(tab, 2)
  click(tab, "Yes, sample it")

  var fields = Fields { recorded: Map(), drafts: Map(), at: 2 }
  for (label, text) in [("Methane", "60.0"), ("Repeat", "70.0"), ("Distance", "1")] {
    fields.recorded[(1, label)] = text
  }

  fields
}

fn open_field(tab: BrowserTab) -> Text? {
  if tab.count(css("input")) == 0 { return none }
  tab.attribute(css("input"), "aria-label")
}

fn expect_shown(tab: BrowserTab, fields: Fields) {
  // A probe with a draft never looks finished.
  for (number, _) in fields.drafts.keys() {
    expect tab.name_of(css(".strip button:nth-child({number})")).ends_with("questions waiting")
    if number == fields.at { expect tab.count(css(".question")) == 1 }
  }

  label = open_field(tab) else return
  key = (fields.at, label)
  expect tab.value(label) == (fields.drafts.get(key) else fields.recorded.get(key) else "")
}

test "in every tab, a field has what was last typed there, until she records it or gives it up" {
  set_time_limit(120s)
  var dice = random.new(each(1, 2, 3, 4))
  tabs = [open_tab("/"), open_tab("/")]
  var fields = begin_round(tabs[0])
  for _ in 0..60 {
    (tab, pick) = (tabs[dice.below(2)], 2 + dice.below(49))
    field = open_field(tab)
    keep = css(".question .link")
    match dice.below(24) {
      0..=6 => if field is some(label) {
        text = if label == "Distance" { "{pick}" } else { "{pick}.5" }
        tab.type(label, text)
        fields.drafts[(fields.at, label)] = text
      }
      7..=8 => if field is some(label)
          and fields.drafts.swap_remove((fields.at, label)) is some(text) {
        click(tab, "Record")
        fields.recorded[(fields.at, label)] = text
      }
      9..=10 => if tab.count(keep) == 1 {
        click(tab, keep)
        if field is some(label) { _ = fields.drafts.swap_remove((fields.at, label)) }
      }
      11..=16 => {
        topics = tab.texts(css(".answered > span:first-child"))
        if not topics.is_empty() { click(tab, "Change {topics[pick % topics.size]}") }
      }
      17..=20 => {
        fields.at = 3 - fields.at
        visit(tab, fields.at)
      }
      21 => tab.reload()
      22 => {
        click(tab, "See a worked example")
        visit(tab, fields.at)
        click(tab, "Change Methane")
        tab.type("Methane", "99")
        click(tab, "Back to my round")
      }
      else => {
        click(tab, "New round")
        click(tab, "Erase and start")
        fields = begin_round(tab)
      }
    }

    for open in tabs { expect_shown(open, fields) }
  }
}
