import test_tabs { BrowserTab, css, open_tab, role, wait }
import ./read_back { alert, headlines }
import ./saves { open_round, pass_save }
import ./sketches { school_round, tied_round }
import ./steps { click, correct_methane, enter, read_high, read_methane, visit }

with test_tabs

test "the alert lists the urgent probe wherever she is, until she has reached them" {
  tab = open_round(school_round())
  visit(tab, 9)
  before = headlines(tab)
  expect tab.has_text(role(:alert), "Phone the duty officer")
  expect alert(tab) == ["14.5% methane at GP5, 20 m from a school"]

  wait(10m)
  click(tab, "No answer")
  expect alert(tab) == ["14.5% methane at GP5, 20 m from a school"]
  expect tab.is_visible("Nobody answered at 2027-03-01 09:10.")

  click(tab, "I reached them")
  expect tab.count(css(".call-alert")) == 0 and headlines(tab) == before
  expect tab.is_focused(css("#next-step"))
  tab.reload()
  expect tab.count(css(".call-alert")) == 0
}

test "there's an alert only while a probe is urgent" {
  tab = open_tab("/")
  read_high(tab, "4.9", "4.9", meters_to_home: "0")
  expect tab.count(css(".call-alert")) == 0
  correct_methane(tab, "60")
  expect alert(tab) == ["60.0% methane at GP1, 0 m from a home"]
  click(tab, "Change Building")
  click(tab, "No building")
  expect tab.count(css(".call-alert")) == 0
}

// Both the alert and what she's to do next are wholly on a screen that's 800 pixels high.
fn expect_in_sight(tab: BrowserTab) {
  (upper, lower) = (tab.bounding_box(css(".call-alert")), tab.bounding_box(css("#next-step")))
  expect upper.y.round() >= 0.0 and upper.y + upper.height <= tab.bounding_box(css(".field-form")).y
  expect (lower.y + lower.height).round() <= 800.0
}

test "a phone shows the alert at once, and naming a building calls for another call" {
  set_time_limit(120s)
  tab = open_tab("/")
  tab.resize(390, 800)
  read_methane(tab, "40")
  expect_in_sight(tab)
  expect tab.bounding_box(css(".masthead")).y == 0.0 and tab.is_focused("Repeat")
  expect headlines(tab)[0] == "Urgent: 40.0% methane at GP1, with buildings not ruled out"

  click(tab, "I had to leave")
  click(tab, "Go to GP12")
  expect alert(tab) == ["40.0% methane at GP1, with buildings not ruled out"]
  expect_in_sight(tab)

  click(tab, "I reached them")
  visit(tab, 1)
  click(tab, "Carry on here")
  enter(tab, "Repeat", "38")
  click(tab, "Dry")
  expect alert(tab).is_empty()

  tab.scroll_by(css("html"), 0.0, 400.0)
  click(tab, "A home")
  expect headlines(tab)[0] == "Urgent: 40.0% methane at GP1, near a home"
  expect alert(tab) == ["40.0% methane at GP1, near a home"]
  expect_in_sight(tab)
}

test "on a wide screen, the alert stays with the form while she reads the report" {
  set_time_limit(120s)
  tab = open_round(school_round())
  tab.resize(1366, 800)
  tab.scroll_by(css("html"), 0.0, 1200.0)
  visit(tab, 9)
  expect_in_sight(tab)
  expect tab.bounding_box(css(".masthead")).y == -1200.0
}

test "one call reports every probe in the alert, and none that's urgent later" {
  tab = open_round(tied_round())
  expect alert(tab)
    == ["8.0% methane at GP1, 30 m from a home", "8.0% methane at GP12, 10 m from a school"]
  click(tab, "I reached them")
  visit(tab, 6)
  read_methane(tab, "6.0")
  expect alert(tab) == ["6.0% methane at GP6, with buildings not ruled out"]
  expect headlines(tab)[0] == "Urgent: 8.0% methane at GP1, 30 m from a home"
}

test "a call is about what the alert showed, though another tab has just saved more" {
  (calling, other) = (open_tab("/"), open_tab("/", browser: "other"))
  read_high(other, "7", "7", meters_to_home: "20")
  pass_save(other, calling)
  correct_methane(other, "9")
  visit(other, 3)
  read_high(other, "6", "6", meters_to_home: "20")
  pass_save(other, calling, is_heard: false)

  expect alert(calling) == ["7.0% methane at GP1, 20 m from a home"]
  click(calling, "I reached them")
  expect alert(calling)
    == ["9.0% methane at GP1, 20 m from a home", "6.0% methane at GP3, 20 m from a home"]
  visit(calling, 1)
  correct_methane(calling, "7")
  expect alert(calling) == ["6.0% methane at GP3, 20 m from a home"]
}

test "nothing says that the round is complete while a call is due" {
  tab = open_round(school_round())
  for press in ["No answer", "I reached them"] {
    expect tab.texts(css(".kicker")) == ["All 12 probes finished · call still due"]
    expect tab.texts(css(".next-stop"))
      == ["No probe has a question waiting, but a call to the duty officer is still due."]
    expect not tab.screen().lower_ascii().contains("complete")
    click(tab, press)
  }

  expect tab.texts(css(".kicker")) == ["Round complete"]
  expect tab.is_visible("The round is complete. No probe has a question waiting.")
}
