// Starting a new round, which erases hers, even if another tab acts while she is being asked.
import test_tabs { BrowserTab, css, open_tab, role, wait }
import ./read_back { alert, answers, call_lines, download_name }
import ./saves { open_round, pass_save, put_save, saved_text }
import ./sketches { school_round }
import ./steps { click, correct_methane, enter, read_low, read_methane, visit }

with test_tabs

fn says_why(tab: BrowserTab) -> Bool {
  tab.texts(role(:alert))
    .any(text => text.starts_with("Nothing was erased. Your answers or calls changed"))
}

fn erase_round(tab: BrowserTab) {
  click(tab, "New round")
  click(tab, "Erase and start")
}

test "a new round asks first, and then erases everything" {
  tab = open_tab("/")
  read_low(tab, "0.2")
  click(tab, "New round")
  click(tab, "Cancel")
  expect tab.is_visible("GP1: Low")
  click(tab, "Change Ground")
  click(tab, "New round")
  click(tab, "Erase and start")
  expect tab.is_visible("GP1: Not read") and tab.count(css("time")) == 0
  click(tab, "Yes, sample it")
  expect tab.value("Methane") == "" and tab.is_focused(css("input"))
}

test "neither Escape nor a stray Enter says yes to erasing" {
  tab = open_tab("/")
  read_low(tab, "0.2")
  click(tab, "New round")
  expect tab.is_visible("Erase and start")
  tab.press(each("escape", "enter"))
  expect not tab.is_visible("Erase and start") and tab.is_visible("GP1: Low")
}

test "a yes that was left waiting doesn't erase the round that another tab has since begun" {
  (first, second) = (open_tab("/"), open_tab("/"))
  read_low(first, "0.2")
  click(first, "New round")
  erase_round(second)
  read_methane(second, "3.0")

  click(first, "Erase and start")
  for tab in [first, second] { expect answers(tab) == ["Sampled", "3.0%"] }
  expect says_why(first) and not says_why(second)

  erase_round(first)
  for tab in [first, second] { expect answers(tab).is_empty() and not says_why(tab) }
}

table Meanwhile          | changes_answers: Bool {
  nothing                | false
  look                   | false
  half_type              | false
  change_and_change_back | false
  answer_the_example     | false
  answer                 | true
  answer_elsewhere       | true
  correct                | true
  leave                  | true
  reach_them             | true
  get_no_answer          | true
  take_back_a_call       | true
  erase                  | true
}

// GP1 has read 14.0, and is waiting for its repeat. One call has gone unanswered.
fn act(tab: BrowserTab, meanwhile: Meanwhile) {
  match meanwhile {
    :nothing => {}
    :look => visit(tab, 7)
    :half_type => tab.type("Repeat", "3")
    :change_and_change_back => for methane in ["0.4", "14.0"] { correct_methane(tab, methane) }
    :answer_the_example => {
      click(tab, "See a worked example")
      enter(tab, "Methane", "9")
    }
    :answer => enter(tab, "Repeat", "3")
    :answer_elsewhere => {
      visit(tab, 12)
      click(tab, "No, skip it")
      visit(tab, 1)
    }
    :correct => correct_methane(tab, "14.1")
    :leave => click(tab, "I had to leave")
    :reach_them => click(tab, "I reached them")
    :get_no_answer => click(tab, "No answer")
    :take_back_a_call => click(tab, "Take back last call")
    :erase => erase_round(tab)
  }
}

test "a yes erases exactly when her answers are as they were, whether or not its tab has heard" {
  set_time_limit(120s)
  (meanwhile, is_heard) = (each(Meanwhile.all), each(true, false))

  // The other tab has a browser of its own, so that the test decides how its saves arrive.
  (asking, other) = (open_tab("/"), open_tab("/", browser: "other"))
  read_methane(other, "14.0")
  click(other, "No answer")
  pass_save(other, asking)
  click(asking, "New round")
  act(other, meanwhile)
  pass_save(other, asking, is_heard: is_heard)

  click(asking, "Erase and start")
  if meanwhile.changes_answers {
    expect saved_text(asking) == saved_text(other)
    expect answers(asking) == answers(other) and says_why(asking)
  } else {
    expect not says_why(asking)
    asking.reload()
    expect asking.is_visible("GP1: Not read") and answers(asking).is_empty()
  }
}

test "the page stops saying why once she goes on with her round, and not for a look or typing" {
  set_time_limit(120s)
  (first, second) = (open_tab("/"), open_tab("/"))
  read_methane(first, "14.0")
  click(first, "New round")
  click(second, "No answer")
  click(first, "Erase and start")
  expect says_why(first)
  for next in [Meanwhile.half_type, :look] { act(first, next) }

  visit(first, 1)
  expect says_why(first)
  act(first, each(Meanwhile.answer, Meanwhile.reach_them, Meanwhile.take_back_a_call))
  expect not says_why(first)
}

test "she can start a new round while her answers aren't being saved" {
  tab = open_tab("/")
  click(tab, "Yes, sample it")
  tab.set_storage_full(true)
  enter(tab, "Methane", "0.2")
  erase_round(tab)
  expect answers(tab).is_empty() and not says_why(tab)
}

test "an old round loads with a call due, and a call in another tab stops a late yes" {
  old_tab = open_tab("/")
  urgent = `{"access":"sampled","methane":14.0,"building":"school","distance":20}`
  put_save(
    old_tab,
    `{"begun_on":"2027-03-01","round":{"typed":[` + urgent + `,{}`.repeat(11) + "]}}",
  )
  old_tab.close()
  wait(24h)

  (first, second) = (open_tab("/"), open_tab("/"))
  expect alert(first) == ["14.0% methane at GP1, 20 m from a school"]
    and call_lines(first).is_empty()
  click(first, "New round")
  expect first.has_text(css("dialog"), "A call is due")
  click(second, "No answer")
  click(first, "Erase and start")
  expect says_why(first)
  for tab in [first, second] {
    expect call_lines(tab) == ["2027-03-02 09:00 · No answer · GP1"]
  }

  expect download_name(first) == "probe-round-2027-03-01-to-2027-03-02.csv"

  erase_round(first)
  for tab in [first, second] { expect call_lines(tab).is_empty() and alert(tab).is_empty() }
}

test "the question has no warning once she has reached them" {
  tab = open_round(school_round())
  click(tab, "I reached them")
  click(tab, "New round")
  expect tab.has_text(css("dialog"), "This erases") and not tab.has_text(css("dialog"), "due")
}
