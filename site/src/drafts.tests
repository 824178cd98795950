// A draft is a number that she has typed and not yet recorded.
import test_tabs { open_tab }
import ./steps { enter }

with test_tabs

test "a draft outlasts a reload" {
  tab = open_tab("/")
  tab.click("Yes, sample it")
  tab.type("Methane", "4.2")
  tab.reload()
  expect tab.value("Methane") == "4.2"
}

test "a draft doesn't turn up in a round that was begun the same day, while its tab was away" {
  tab = open_tab("/")
  tab.click("Yes, sample it")
  next_round = tab.stored(:unsent, "probe-round")
  enter(tab, "Methane", "4.2")
  tab.type("Repeat", "0.2")

  // A tab that comes back from the browser's history hears only the latest save.
  tab.store(:unsent, "probe-round", next_round)
  enter(tab, "Methane", "6")
  expect tab.value("Repeat") == ""
}

test "a draft doesn't stand in for the reading that another tab has since recorded" {
  (first, second) = (open_tab("/"), open_tab("/"))
  first.click("Yes, sample it")
  first.type("Methane", "0.2")
  enter(second, "Methane", "9")
  first.click("Change Methane")
  expect first.value("Methane") == "9.0"
}
