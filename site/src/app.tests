import test_tabs { css, open_tab, wait }
import ./steps { enter, read_low, visit }

with test_tabs

test "the worked example does what its notice says, and can be walked to the end" {
  tab = open_tab("/")
  tab.click("See a worked example")
  expect tab.texts(css(".verdict")) == ["Not bounded"]
  enter(tab, "Methane", "0.2")
  expect tab.texts(css(".verdict")) == ["Not bounded"]
  tab.click("Dry")
  expect tab.texts(css("h1")) == ["High methane 25 m from a home is bounded between GP2 and GP7"]

  tab.click("Healthy")
  for number in 8..=12 {
    tab.click("Go to GP{number}")
    read_low(tab, "0")
  }

  expect tab.texts(css(".kicker")) == ["Round complete"]
  expect tab.is_visible("The round is complete. No probe has a question waiting.")
}

test "the example leaves her own round alone, even a half-typed number" {
  tab = open_tab("/")
  visit(tab, 7)
  tab.click("Yes, sample it")
  tab.type("Methane", "0.")
  tab.click("See a worked example")
  expect tab.value("Methane") == ""
  enter(tab, "Methane", "9")
  tab.click("Back to my round")
  expect tab.value("Methane") == "0."
  tab.reload()
  expect tab.texts(css("h1")) == ["Is gas escaping from Hollin Pit? No probe has been read yet"]
}

test "a new round asks first, and then erases everything" {
  tab = open_tab("/")
  read_low(tab, "0.2")
  tab.click("New round")
  tab.click("Cancel")
  expect tab.is_visible("GP1: Low")
  tab.click("Change Ground")
  tab.click("New round")
  tab.click("Erase and start")
  expect tab.is_visible("GP1: Not read") and tab.count(css("time")) == 0
  tab.click("Yes, sample it")
  expect tab.value("Methane") == "" and tab.is_focused(css("input"))
}

test "a round keeps the date of its first answer" {
  tab = open_tab("/")
  tab.click("Yes, sample it")
  date = tab.texts(css("time"))
  wait(48h)
  enter(tab, "Methane", "0.2")
  expect date.size == 1 and tab.texts(css("time")) == date
}

test "no run of clicks and typing breaks the page" {
  set_time_limit(120s)
  tab = open_tab("/")
  tab.click("See a worked example")
  tab.run_random_steps(150)
}
