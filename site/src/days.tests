// The dates that a report bears. A test's clock starts at 09:00 on March 1, 2027.
import test_tabs { BrowserTab, css, open_tab, wait }
import ./steps { enter, read_low, visit }

with test_tabs

fn masthead_dates(tab: BrowserTab) -> List<Text> { tab.texts(css(".masthead time")) }
fn dateline(tab: BrowserTab) -> List<Text> { tab.texts(css("h1 + .dateline")) }

fn file_name(tab: BrowserTab) -> Text? {
  tab.click("Download as CSV")
  tab.downloads().last()?.name
}

// GP1 was read on March 1, and she opens the page again on March 31.
fn open_last_months_round() -> BrowserTab {
  tab = open_tab("/")
  read_low(tab, "0.2")
  tab.close()
  wait(24h * 30)
  open_tab("/")
}

test "a report gives both dates once she answers on a later day, and not for a look" {
  tab = open_last_months_round()
  visit(tab, 2)
  expect masthead_dates(tab) == ["Mar 1, 2027"] and dateline(tab).is_empty()
  expect file_name(tab) == "probe-round-2027-03-01.csv"

  tab.click("Yes, sample it")
  for is_printing in [false, true] {
    expect file_name(tab) == "probe-round-2027-03-01-to-2027-03-31.csv"
    tab.set_printing(is_printing)
    expect masthead_dates(tab) == ["Mar 1, 2027", "Mar 31, 2027"]
    expect dateline(tab)
      == ["These answers were recorded on different days, from Mar 1, 2027 to Mar 31, 2027."]
    tab.set_printing(false)
    tab.reload()
  }

  tab.click("New round")
  tab.click("Erase and start")
  tab.click("Yes, sample it")
  expect masthead_dates(tab) == ["Mar 31, 2027"] and dateline(tab).is_empty()
}

test "the worked example has no date, even once it has been answered" {
  tab = open_tab("/")
  tab.click("See a worked example")
  enter(tab, "Methane", "0.2")
  expect masthead_dates(tab).is_empty()
}
