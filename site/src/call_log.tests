// The record of her calls. A test's clock starts at 09:00 UTC on March 1, 2027.
import test_tabs { BrowserTab, css, open_blank_tab, open_tab, wait }
import ./read_back { actions, alert, call_lines, download, headlines }
import ./saves { open_round, pass_save, saved_text }
import ./sketches { school_round, tied_round }
import ./steps { click, correct_methane, enter, read_high, visit }

with test_tabs

fn open_in(zone: Str) -> BrowserTab {
  tab = open_blank_tab()
  tab.set_time_zone(zone)
  tab.visit("/")
  tab
}

fn call_twice() -> BrowserTab {
  tab = open_round(school_round())
  wait(10m)
  click(tab, "No answer")
  expect actions(tab) == ["Call due"]
  wait(4m)
  click(tab, "I reached them")
  tab
}

const both_lines: List<Text> = [
  "2027-03-01 09:10 · No answer · GP5",
  "2027-03-01 09:14 · Reached · GP5",
]

const reported = "Reported 2027-03-01 09:14"

test "calls keep their times on screen and on paper, after a reload in another time zone" {
  set_time_limit(120s)
  first = call_twice()
  expect call_lines(first) == both_lines and actions(first) == [reported]
  first.close()

  tab = open_in("Pacific/Pago_Pago")
  expect download(tab)[5][9] == reported
  for is_printing in [false, true] {
    tab.set_printing(is_printing)
    expect tab.is_visible("Calls") and call_lines(tab) == both_lines and actions(tab) == [reported]
    expect tab.is_visible("Take back last call") == not is_printing
  }
}

test "a correction can make a call due, but removes none, and changing back needs no new one" {
  set_time_limit(120s)
  tab = call_twice()
  visit(tab, 5)
  for (topic, text, is_due) in [
    ("Repeat", "14.2", false),
    ("Repeat", "14.6", true),
    ("Repeat", "14.5", false),
    ("Distance", "25", true),
    ("Distance", "20", false),
  ] {
    click(tab, "Change {topic}")
    enter(tab, topic, text)
    expect actions(tab) == [if is_due { "Call due" } else { reported }]
    expect alert(tab).size == Int(is_due) and call_lines(tab) == both_lines
  }

  correct_methane(tab, "0.4")
  expect actions(tab).is_empty()
  expect call_lines(tab) == both_lines.map(it => "{it} (no longer urgent)")
  expect headlines(tab) == ["High methane 15 m from a workplace is bounded between GP1 and GP3"]
  correct_methane(tab, "14.0")
  expect actions(tab) == [reported]

  click(tab, "Take back last call")
  expect call_lines(tab) == [both_lines[0]]
    and actions(tab) == ["Call due"]
    and alert(tab).size == 1
  click(tab, "Take back last call")
  expect not tab.is_visible("Calls") and not tab.is_visible("Take back last call")
}

test "a call has her own date and time, and each of its probes" {
  (zone, time) =
    each(("Asia/Karachi", "2027-03-01 14:05"), ("Pacific/Pago_Pago", "2027-02-28 22:05"))
  open_round(tied_round()).close()
  tab = open_in(zone)
  wait(5m)
  click(tab, "I reached them")
  expect call_lines(tab) == ["{time} · Reached · GP1, GP12"]
  expect actions(tab) == ["Reported {time}", "Reported {time}"]
  correct_methane(tab, "0.4")
  expect call_lines(tab) == ["{time} · Reached · GP1 (no longer urgent), GP12"]
}

test "the worked example's calls have no time, and aren't hers" {
  tab = open_round(school_round())
  click(tab, "No answer")
  hers = saved_text(tab)
  click(tab, "See a worked example")
  expect alert(tab) == ["7.9% methane at GP4, 25 m from a home"] and call_lines(tab).is_empty()
  click(tab, "I reached them")
  expect actions(tab) == ["Reported"] and call_lines(tab) == ["Reached · GP4"]
  expect saved_text(tab) == hers

  click(tab, "Take back last call")
  expect actions(tab) == ["Call due"]
  click(tab, "Back to my round")
  expect call_lines(tab) == ["2027-03-01 09:00 · No answer · GP5"]
}

test "a call that gets no answer in the worked example has no time either, and is still due" {
  tab = open_tab("/")
  click(tab, "See a worked example")
  click(tab, "No answer")
  expect tab.texts(css(".unanswered")) == ["Nobody answered."]
  expect call_lines(tab) == ["No answer · GP4"] and actions(tab) == ["Call due"]
}

test "she can't take back a call that her tab hasn't shown" {
  (behind, other) = (open_tab("/"), open_tab("/", browser: "other"))
  read_high(other, "7", "7", meters_to_home: "20")
  click(other, "No answer")
  pass_save(other, behind)
  click(other, "I reached them")
  pass_save(other, behind, is_heard: false)

  expect call_lines(behind).size == 1
  click(behind, "Take back last call")
  expect call_lines(behind) == call_lines(other) and call_lines(behind).size == 2
}
