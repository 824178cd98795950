// The dates that a report bears. A test's clock starts at 09:00 on March 1, 2027.
import random
import test_tabs { BrowserTab, css, open_blank_tab, open_tab, wait }
import ./read_back { both_offers, download_name, masthead_dates, offers }
import ./saves { open_round, open_save }
import ./sketches { school_round }
import ./steps { click, correct_methane, enter, read_low, read_methane, visit }

with test_tabs

fn notice(tab: BrowserTab) -> List<Text> { tab.texts(css(".old-round b")) }
fn dateline(tab: BrowserTab) -> List<Text> { tab.texts(css(":is(h1, .subhead) + .dateline")) }

// GP1 was read on March 1, and she opens the page again on March 31.
fn open_last_months_round() -> BrowserTab {
  tab = open_tab("/")
  read_low(tab, "0.2")
  tab.close()
  wait(24h * 30)
  open_tab("/")
}

test "a round keeps the date of its first answer" {
  tab = open_tab("/")
  click(tab, "Yes, sample it")
  date = tab.texts(css("time"))
  wait(48h)
  enter(tab, "Methane", "0.2")
  expect date.size == 1 and masthead_dates(tab) == date + ["Mar 3, 2027"]
}

test "a report gives both dates once she answers on a later day, and not for a look" {
  tab = open_last_months_round()
  visit(tab, 2)
  expect notice(tab) == ["This round was begun on Mar 1, 2027."]
  expect masthead_dates(tab) == ["Mar 1, 2027"] and dateline(tab).is_empty()
  expect download_name(tab) == "probe-round-2027-03-01.csv"

  click(tab, "Yes, sample it")
  for is_printing in [false, true] {
    expect download_name(tab) == "probe-round-2027-03-01-to-2027-03-31.csv"
    expect notice(tab) == ["This round was begun on Mar 1, 2027."]
    tab.set_printing(is_printing)
    expect notice(tab).is_empty() == is_printing
    expect masthead_dates(tab) == ["Mar 1, 2027", "Mar 31, 2027"]
    expect dateline(tab)
      == ["These answers were recorded on different days, from Mar 1, 2027 to Mar 31, 2027."]
    tab.set_printing(false)
    tab.reload()
  }

  click(tab, "Start a new round")
  click(tab, "Erase and start")
  expect notice(tab).is_empty() and dateline(tab).is_empty()
  click(tab, "Yes, sample it")
  expect masthead_dates(tab) == ["Mar 31, 2027"]
  expect notice(tab).is_empty() and dateline(tab).is_empty()
}

test "saying that it's dry counts for the report's dates, and so does taking that back" {
  (first, second) = (open_tab("/"), open_tab("/"))
  read_low(first, "0.2")
  wait(24h)
  click(first, "It's dry")
  expect second.is_visible("GP1: Low and dry") and offers(second).is_empty()
  expect masthead_dates(second) == ["Mar 1, 2027", "Mar 2, 2027"]
  wait(24h)
  click(second, "Change Water")
  click(second, "Not checked")
  expect first.is_visible("GP1: Low") and offers(first) == both_offers
  expect masthead_dates(first) == ["Mar 1, 2027", "Mar 3, 2027"]
}

test "taking back a call counts for the report's dates" {
  tab = open_round(school_round())
  for press in ["No answer", "I reached them"] { click(tab, press) }

  wait(24h)
  expect masthead_dates(tab) == ["Mar 1, 2027"]
  click(tab, "Take back last call")
  expect masthead_dates(tab) == ["Mar 1, 2027", "Mar 2, 2027"]
}

test "a page that's left open has the notice once it's past her own midnight" {
  tab = open_blank_tab()
  tab.set_time_zone("Asia/Tokyo")
  tab.visit("/")
  read_low(tab, "0.2")
  wait(5h + 58m)
  expect notice(tab).is_empty()
  wait(4m)
  expect notice(tab) == ["This round was begun on Mar 1, 2027."]
}

test "a page that was put away overnight has the notice as soon as it's back" {
  tab = open_tab("/")
  read_low(tab, "0.2")
  tab.hide()
  wait(20h)
  tab.show()
  expect notice(tab) == ["This round was begun on Mar 1, 2027."]
}

test "a round that was saved with one date still loads, and gains a second" {
  typed = `[{"access":"sampled","methane":0.2,"ground":"healthy"},{},{},{},{},{},{},{},{},{},{},{}]`
  tab = open_save(`{"begun_on":"2027-02-10","round":{"typed":` + typed + "}}")
  expect tab.is_visible("GP1: Low") and download_name(tab) == "probe-round-2027-02-10.csv"
  expect masthead_dates(tab) == ["Feb 10, 2027"] and dateline(tab).is_empty()
  correct_methane(tab, "0.3")
  expect tab.has_text(css(".masthead"), "trigger 1.0% · Feb 10, 2027 to Mar 1, 2027")
}

test "the worked example has no date, even once it has been answered" {
  tab = open_last_months_round()
  click(tab, "See a worked example")
  enter(tab, "Methane", "0.2")
  expect masthead_dates(tab).is_empty() and notice(tab).is_empty()
}

// Does one thing at a probe that has a reading, and says whether that recorded an answer.
fn act(tab: BrowserTab, pick: Int) -> Bool {
  match pick {
    0 => visit(tab, 1)
    1 => visit(tab, 5)
    2 => {
      click(tab, "Change Methane")
      tab.type("Methane", "7")
      tab.press("escape")
    }
    3 => {
      click(tab, "See a worked example")
      enter(tab, "Methane", "0.2")
      expect masthead_dates(tab).is_empty() and dateline(tab).is_empty()
      click(tab, "Back to my round")
    }
    4 => {
      click(tab, "Change Methane")
      click(tab, "Record")
    }
    _ if tab.is_visible("Change Water") => {
      click(tab, "Change Water")
      click(tab, "Not checked")
    }
    else => {
      offered = offers(tab)
      click(tab, offered[pick % offered.size])
    }
  }

  pick >= 4
}

// Days are counted from March 1.
fn as_shown(day: Int) -> Text {
  if day < 0 { "Feb 28, 2027" } else { "Mar {1 + day}, 2027" }
}

fn as_named(day: Int) -> Text {
  if day < 0 { "2027-02-28" } else { "2027-03-{(1 + day).zero_pad(2)}" }
}

// At 10:30 UTC, it's yesterday in the first of these and tomorrow in the last.
const zones: List<Text> = ["Pacific/Pago_Pago", "UTC", "Pacific/Kiritimati"]

test "a report bears the earliest and latest days that she answered on, though the date goes back" {
  set_time_limit(120s)
  var dice = random.new(each(1, 2, 3, 4))
  first = open_tab("/")
  read_methane(first, "40")
  visit(first, 5)
  read_low(first, "0.2")
  first.close()
  wait(90m)

  var days_passed = 0, earliest = 0, latest = 0
  for _ in 0..10 {
    if dice.below(3) == 0 {
      wait(24h)
      days_passed += 1
    }

    zone = dice.below(3)
    tab = open_blank_tab()
    tab.set_time_zone(zones[zone])
    tab.visit("/")
    if act(tab, dice.below(8)) {
      earliest = min(earliest, days_passed + zone - 1)
      latest = max(latest, days_passed + zone - 1)
    }

    days: List<Int> = if earliest == latest { [earliest] } else { [earliest, latest] }
    expect masthead_dates(tab) == days.map(as_shown)
    expect download_name(tab) == "probe-round-{days.map(as_named).join("-to-")}.csv"
    expect dateline(tab).size == days.size - 1
    expect dateline(tab).all(it => it.ends_with("from {as_shown(earliest)} to {as_shown(latest)}."))
    tab.close()
  }
}
