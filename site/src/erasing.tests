// Saying yes to a new round, after another tab has had time to act.
import test_tabs { BrowserTab, css, open_tab, role }
import ./steps { enter, read_low }

with test_tabs

fn answers(tab: BrowserTab) -> List<Text> { tab.texts(css(".answered b")) }

fn says_why(tab: BrowserTab) -> Bool {
  tab.texts(role(:alert)).any(text => text.starts_with("Nothing was erased. Your answers changed"))
}

fn erase_round(tab: BrowserTab) {
  tab.click("New round")
  tab.click("Erase and start")
}

test "a yes that was left waiting doesn't erase the round that another tab has since begun" {
  (first, second) = (open_tab("/"), open_tab("/"))
  read_low(first, "0.2")
  first.click("New round")
  erase_round(second)
  second.click("Yes, sample it")
  enter(second, "Methane", "3.0")

  first.click("Erase and start")
  for tab in [first, second] { expect answers(tab) == ["Sampled", "3.0%"] }
  expect says_why(first) and not says_why(second)

  erase_round(first)
  for tab in [first, second] { expect answers(tab).is_empty() and not says_why(tab) }
}
