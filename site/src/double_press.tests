// Two presses in quick succession, by finger, mouse and keyboard.
import json { Json }
import random
import test_tabs { BrowserTab, css, open_tab, wait }
import ./calls { Call }
import ./read_back { alert, answers, call_lines }
import ./round { Round }
import ./saves { open_round, saved_text }
import ./sketches { school_round }
import ./steps { click, enter, open_screen, read_methane, visit }

with test_tabs

fn double_click(tab: BrowserTab, target: Str) {
  wait(1s)
  tab.double_click(target)
}

test "a double click answers only one question" {
  tab = open_tab("/")
  read_methane(tab, "4")
  enter(tab, "Repeat", "4")
  double_click(tab, "Dry")
  expect answers(tab) == ["Sampled", "4.0%", "4.0%", "Dry"]
  double_click(tab, "No building")
  expect answers(tab) == ["Sampled", "4.0%", "4.0%", "Dry", "No building"]
}

test "neither a stray Enter nor a double click calls a probe dry" {
  set_time_limit(120s)
  tab = open_tab("/")
  tab.resize(each(340, 1280), 800)
  read_methane(tab, "0.2")
  tab.press("enter")

  // It's dry takes the place of this corner of Healthy.
  healthy = tab.bounding_box("Healthy")
  tab.point_at("Healthy", 10.0, 10.0)
  double_click(tab, "Healthy")
  dry = tab.bounding_box("It's dry")
  expect dry.x < healthy.x + 10.0 < dry.x + dry.width
  expect dry.y < healthy.y + 10.0 < dry.y + dry.height
  expect answers(tab) == ["Sampled", "0.2%", "Healthy"]
  double_click(tab, "It's dry")
  expect answers(tab) == ["Sampled", "0.2%", "Dry", "Healthy"]
  click(tab, "Change Water")
  double_click(tab, "Not checked")
  expect answers(tab) == ["Sampled", "0.2%", "Healthy"]
}

test "a double click on leaving doesn't carry on" {
  tab = open_tab("/")
  read_methane(tab, "40")
  enter(tab, "Repeat", "41")
  double_click(tab, "I had to leave")
  expect tab.is_visible("Carry on here")
}

test "a double click records one call, or takes back one" {
  set_time_limit(120s)
  tab = open_round(school_round())
  double_click(tab, "No answer")
  expect call_lines(tab).size == 1
  double_click(tab, "I reached them")
  expect call_lines(tab).size == 2
  double_click(tab, "Take back last call")
  expect call_lines(tab) == ["2027-03-01 09:00 · No answer · GP5"]
}

// A point in the window, which stays where it is whatever the page moves there.
data Hand { x: F64, y: F64, is_finger: Bool }

// In the upper half of the target.
fn hand_over(tab: BrowserTab, target: Str, is_finger: Bool) -> Hand {
  tab.hover(target)
  box = tab.bounding_box(target)
  Hand { x: box.x + box.width / 2.0, y: box.y + box.height / 4.0, is_finger }
}

fn Hand.press(self, tab: BrowserTab) {
  surface = css(if tab.count(css("dialog")) > 0 { "dialog" } else { "html" })
  corner = tab.bounding_box(surface)

  // A test can't reach a dialog's backdrop, which takes no presses anyway.
  if not (0.0 <= @x - corner.x < corner.width and 0.0 <= @y - corner.y < corner.height) { return }
  if @is_finger {
    tab.finger_down(surface, @x - corner.x, @y - corner.y)
    tab.finger_up()
  } else {
    tab.point_at(surface, @x - corner.x, @y - corner.y)
    tab.pointer_down()
    tab.pointer_up()
  }
}

test "a second press on Dry doesn't call off the alert, and a later one counts" {
  (width, height, is_touch) = each((360, 640, true), (1280, 720, false))
  tab = open_screen(width, height, is_touch)
  read_methane(tab, "7.0")
  enter(tab, "Repeat", "8.0")
  wait(1s)

  hand = hand_over(tab, "Dry", is_touch)
  hand.press(tab)
  wait(600ms)
  hand.press(tab)
  expect answers(tab) == ["Sampled", "7.0%", "8.0%", "Dry"]
  expect alert(tab) == ["8.0% methane at GP1, with buildings not ruled out"]
  wait(900ms)
  hand.press(tab)
  expect answers(tab) == ["Sampled", "7.0%", "8.0%", "Dry", "No building"]
}

test "a second tap on Healthy says nothing about water" {
  tab = open_screen(each(340, 390), 640, true)
  read_methane(tab, "0.2")
  wait(1s)
  hand = hand_over(tab, "Healthy", true)
  hand.press(tab)
  wait(600ms)
  hand.press(tab)
  expect answers(tab) == ["Sampled", "0.2%", "Healthy"]
}

fn press_twice(tab: BrowserTab, target: Str, key: Str) {
  wait(1s)
  tab.press_in(target, key)
  wait(100ms)
  tab.press(key)
}

test "a key that's pressed twice records one call, or takes back one" {
  no_answer = "2027-03-01 09:00 · No answer · GP1"
  key = each("enter", "space")
  tab = open_tab("/")
  read_methane(tab, "7.0")
  press_twice(tab, "No answer", key)
  expect call_lines(tab) == [no_answer]

  click(tab, "I reached them")
  press_twice(tab, "Take back last call", key)
  expect call_lines(tab) == [no_answer]
  wait(1500ms)
  tab.press(key)
  expect call_lines(tab).is_empty()
}

test "a press counts once it's a second later, or over 20 pixels away on another button" {
  (pause, apart, calls) = each((999ms, 20.0, 1), (1s, 20.0, 2), (0s, 22.0, 2))
  tab = open_tab("/")
  read_methane(tab, "7.0")
  wait(1s)
  box = tab.bounding_box("No answer")
  hand = Hand { x: box.x.round() + 4.0, y: box.y + 20.0, is_finger: false }
  hand.press(tab)
  wait(pause)
  Hand { ..hand, x: hand.x - apart }.press(tab)
  expect call_lines(tab).size == calls
}

test "a key on another button counts at once, and doesn't free the first" {
  tab = open_tab("/")
  read_methane(tab, "7.0")
  wait(1s)
  tab.press_in("No answer", "enter")
  tab.press_in("Take back last call", "enter")
  tab.press_in("No answer", "enter")
  expect call_lines(tab).is_empty()
  tab.press_in("I reached them", "enter")
  expect call_lines(tab).size == 1
}

test "a press counts at once after typing, or after a press that missed" {
  tab = open_tab("/")
  read_methane(tab, "7.0")
  wait(1s)
  box = tab.bounding_box("No answer")
  for across in [-4.0, 4.0] {
    Hand { x: box.x + across, y: box.y + 20.0, is_finger: false }.press(tab)
  }

  expect call_lines(tab).size == 1
  tab.type("Repeat", "8")
  tab.press("enter")
  tab.click("No answer")
  expect call_lines(tab).size == 2 and answers(tab) == ["Sampled", "7.0%", "8.0%"]
}

test "a second Enter doesn't record the half-typed number that the first one led to" {
  tab = open_tab("/")
  read_methane(tab, "7.0")
  tab.type("Repeat", "1")
  press_twice(tab, "I reached them", "enter")
  expect tab.is_focused("Repeat") and answers(tab) == ["Sampled", "7.0%"]
  wait(1s)
  tab.press("enter")
  expect answers(tab) == ["Sampled", "7.0%", "1.0%"]
}

test "a second tap on Cancel doesn't reach the form behind the dialog" {
  tab = open_screen(360, 640, true)
  read_methane(tab, "0.2")
  visit(tab, 2)
  click(tab, "New round")
  wait(1s)

  // The foot of Cancel is over an answer.
  box = tab.bounding_box("Cancel")
  hand = Hand { x: box.x + 20.0, y: box.y + box.height - 2.0, is_finger: true }
  hand.press(tab)
  wait(600ms)
  hand.press(tab)
  expect answers(tab).is_empty()
  wait(1s)
  hand.press(tab)
  expect answers(tab).size == 1
}

test "buttons that record nothing work as fast as she presses them" {
  tab = open_tab("/")
  for _ in 0..2 { tab.click("Download as CSV") }

  for number in [2, 3, 2] { tab.click("GP{number}: Not read") }

  expect tab.downloads().size == 2 and tab.has_text(css(".field-form h2"), "GP2 ")
  width = tab.bounding_box(css(".fence-cutaway")).width
  for label in ["Zoom in", "Zoom in", "Zoom out", "Zoom out", "Zoom in"] { tab.click(label) }

  wait(1s)
  expect tab.bounding_box(css(".fence-cutaway")).width > width
}

data Recorded { round: Round, calls: List<Call> }
Recorded is Json

fn recorded(tab: BrowserTab) -> Recorded? {
  saved_text(tab).map(text => json.decode<Recorded>(text))
}

// Buttons that change her round come up more often than those that only move the form.
fn draw_button(tab: BrowserTab, edit dice: random.Rng) -> Text {
  groups: List<Text> = if tab.count(css("dialog")) > 0 {
    ["dialog button"]
  } else {
    [
      ".question button", ".question button", ".question button", ".offer, .next-stop button",
      ".call-alert button", ".calls + .row button", ".answered", ".masthead .ghost",
    ]
  }

  shown = groups.filter(group => tab.count(css(group)) > 0)
  group = shown[dice.below(shown.size)]
  labels = tab.texts(css(group))
  css(group, text: labels[dice.below(labels.size)])
}

test "the second half of a double press changes no answer or call, whatever it lands on" {
  set_time_limit(120s)
  (seed, width, device) =
    each((1, 340, "finger"), (2, 390, "finger"), (3, 1280, "mouse"), (4, 1280, "keyboard"))
  var dice = random.new(seed), changes = 0
  tab = open_screen(width, 640, device == "finger")
  read_methane(tab, "7.0")
  for _ in 0..30 {
    if tab.count(css("input")) > 0 and tab.count(css("dialog")) == 0 {
      tab.type(css("input"), ["0", "7", "12"][dice.below(3)])
    }

    wait(1s)
    (before, button) = (recorded(tab), draw_button(tab, edit dice))
    key = ["enter", "enter", "space"][dice.below(3)]
    first = hand_over(tab, button, device == "finger")
    if device == "keyboard" { tab.press_in(button, key) } else { first.press(tab) }
    after = recorded(tab)
    if after != before { changes += 1 }

    // Stet drops some presses itself, for the first half second.
    wait(Duration.from_ms(510 + dice.below(480)))
    (across, down) = (F64(dice.below(27) - 13), F64(dice.below(27) - 13))
    second = Hand { ..first, x: first.x + across, y: first.y + down }
    if device == "keyboard" { tab.press(key) } else { second.press(tab) }
    expect (button, recorded(tab)) == (button, after)
  }

  expect changes >= 10
}
