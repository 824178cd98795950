// Leaving a high probe before its questions are all answered.
import test_tabs { BrowserTab, css, open_tab, role, wait }
import ./read_back { alert, download, headlines, left_out, line, masthead_dates }
import ./saves { pass_save }
import ./steps { click, correct_methane, enter, read_low, read_methane, visit }

with test_tabs

const urgent = "Urgent: 40.0% methane at GP1, with buildings not ruled out"

fn read_forty() -> BrowserTab {
  tab = open_tab("/")
  read_methane(tab, "40")
  tab
}

fn read_the_rest_low(tab: BrowserTab) {
  for number in [12, 2] {
    click(tab, "Go to GP{number}")
    read_low(tab, "0.2", water: "Dry")
  }

  for number in 3..=11 {
    click(tab, "Go to GP{number}")
    read_low(tab, "0.2")
  }
}

test "a high reading that she had to leave stays in the report, and the search goes on" {
  set_time_limit(120s)
  tab = read_forty()
  click(tab, "I had to leave")
  expect tab.count(css(".question, .waiting, .set-aside")) == 0 and tab.is_focused("Go to GP12")
  expect line(tab, 1) == "GP1|High: left unfinished|40.0||||||Not bounded|Call due"
  expect download(tab)[1].join("|") == line(tab, 1)
  expect headlines(tab) == [urgent, "High methane has not yet been traced to its edges"]

  read_the_rest_low(tab)
  expect tab.texts(css(".kicker")) == ["All 12 probes finished · call still due"]
  click(tab, "I reached them")
  expect tab.texts(css(".kicker")) == ["Round complete"]
  expect headlines(tab) == [urgent, "High methane is bounded between GP12 and GP2"]
  expect tab.has_text(css(".summary"), "GP1 was left unfinished.")
}

test "a correction sets the leaving aside, changing back restores it, and she can carry on" {
  set_time_limit(120s)
  tab = read_forty()
  click(tab, "I had to leave")
  read_the_rest_low(tab)
  visit(tab, 1)
  before = tab.screen()

  correct_methane(tab, "0.4")
  expect line(tab, 1) == "GP1|Low|0.4|||||||"
  expect left_out(tab) == ["Leaving: Left unfinished"]
  expect tab.is_visible("How does the ground look?") and not tab.is_visible("Carry on here")
  expect tab.texts(css(".kicker")) == ["Round in progress · 11 of 12 probes finished"]
  tab.reload()
  correct_methane(tab, "40")
  expect tab.screen() == before

  click(tab, "Change Access")
  click(tab, "No, skip it")
  expect left_out(tab) == ["Methane: 40.0%", "Leaving: Left unfinished"]
  expect tab.texts(css(".caution")) == [
    "A high reading of 40.0% is being left out. To keep it, change Access to “Yes, sample it”. "
      + "If you can't finish here, then press “I had to leave”.",
  ]
  click(tab, "Change Access")
  click(tab, "Yes, sample it")
  expect tab.screen() == before

  click(tab, "Carry on here")
  expect line(tab, 1) == "GP1|High|40.0||||||Bounded|Call due"
  expect tab.is_focused("Repeat")
}

test "she can leave exactly while a high probe has a question waiting" {
  tab = open_tab("/")
  read_methane(tab, "1.0")
  expect not tab.is_visible("I had to leave")
  correct_methane(tab, "1.1")
  expect tab.is_visible("I had to leave")
  enter(tab, "Repeat", "0.2")
  for choice in ["Flooded", "No building", "Healthy"] {
    expect tab.is_visible("I had to leave")
    click(tab, choice)
  }

  expect not tab.is_visible("I had to leave")
}

test "a probe isn't called unfinished once a correction has left it nothing to ask" {
  tab = open_tab("/")
  read_low(tab, "0.4")
  correct_methane(tab, "40")
  enter(tab, "Repeat", "41")
  for press in ["Dry", "A home", "I had to leave", "Change Building", "No building"] {
    click(tab, press)
  }

  expect line(tab, 1) == "GP1|High|40.0|41.0|Dry|No building||Healthy|Not bounded|"
  expect left_out(tab) == ["Leaving: Left unfinished"]
  click(tab, "Change Building")
  click(tab, "A home")
  expect line(tab, 1)
    == "GP1|High: left unfinished|40.0|41.0|Dry|A home||Healthy|Not bounded|Call due"
}

const record_or_clear = "Record this number, or clear it, before you leave."

// GP1 is 2.0, and she tries to leave with 12 in the field for its repeat.
fn try_to_leave_twelve() -> BrowserTab {
  tab = open_tab("/")
  read_methane(tab, "2.0")
  tab.type("Repeat", "12")
  expect not tab.is_visible(record_or_clear)
  click(tab, "I had to leave")
  expect line(tab, 1) == "GP1|High|2.0||||||Not bounded|"
  expect tab.value("Repeat") == "12" and tab.is_focused("Repeat")
  expect tab.texts(role(:alert)).has(record_or_clear)
  tab
}

test "a half-typed repeat holds her until she records it" {
  tab = try_to_leave_twelve()
  click(tab, "Record")
  expect alert(tab) == ["12.0% methane at GP1, with buildings not ruled out"]
  expect not tab.is_visible(record_or_clear)
  click(tab, "I had to leave")
  expect line(tab, 1) == "GP1|High: left unfinished|2.0|12.0|||||Not bounded|Call due"
}

test "she can leave once she has cleared it" {
  tab = try_to_leave_twelve()
  tab.type("Repeat", each("", "  "))
  expect not tab.is_visible(record_or_clear)
  click(tab, "I had to leave")
  expect line(tab, 1) == "GP1|High: left unfinished|2.0||||||Not bounded|"
  expect alert(tab).is_empty() and tab.is_visible("GP1: High")
}

test "after a look at another probe or a reload, the number is there and holds her again" {
  tab = try_to_leave_twelve()
  if each(true, false) {
    for number in [2, 1] { visit(tab, number) }
  } else {
    tab.reload()
  }

  expect tab.value("Repeat") == "12" and not tab.is_visible(record_or_clear)
  click(tab, "I had to leave")
  expect tab.is_visible(record_or_clear) and line(tab, 1) == "GP1|High|2.0||||||Not bounded|"
}

test "a half-typed distance holds her too, and is shown though another question was open" {
  tab = read_forty()
  enter(tab, "Repeat", "41")
  for press in ["Dry", "A home"] { click(tab, press) }

  tab.type("Distance", "2x")
  click(tab, "Change Methane")
  tab.type("Methane", "60")
  click(tab, "I had to leave")
  expect tab.value("Distance") == "2x" and tab.is_visible(record_or_clear)
  enter(tab, "Distance", "20")
  expect tab.value("Methane") == "60" and not tab.is_visible(record_or_clear)
  click(tab, "I had to leave")
  expect line(tab, 1) == "GP1|High: left unfinished|40.0|41.0|Dry|A home|20||Not bounded|Call due"
}

test "a number that another tab has just typed holds her, and a refusal adds no date" {
  (leaving, other) = (open_tab("/"), open_tab("/", browser: "other"))
  read_methane(other, "2.0")
  pass_save(other, leaving)
  wait(24h)
  other.type("Repeat", "12")
  pass_save(other, leaving, is_heard: false)

  expect leaving.value("Repeat") == ""
  click(leaving, "I had to leave")
  expect leaving.value("Repeat") == "12" and leaving.is_visible(record_or_clear)
  expect masthead_dates(leaving) == ["Mar 1, 2027"]
}

test "a half-typed correction stays open at a probe that she has left" {
  tab = read_forty()
  click(tab, "Change Methane")
  tab.type("Methane", "60")
  click(tab, "I had to leave")
  expect tab.value("Methane") == "60" and tab.is_visible("GP1: High, questions waiting")
}
