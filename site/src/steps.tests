// What a technician does on the page, for the page tests to share.
import test_tabs { BrowserTab, css, open_blank_tab, wait }

pub fn open_screen(width: Int, height: Int, is_touch: Bool) -> BrowserTab {
  tab = open_blank_tab()
  if is_touch { tab.add_touch_screen() }
  tab.resize(width, height)
  tab.visit("/")
  tab
}

// She takes a second over each press, so that it's never the second half of a double press.
pub fn click(tab: BrowserTab, target: Str) {
  wait(1s)
  tab.click(target)
}

pub fn enter(tab: BrowserTab, field: Str, text: Str) {
  tab.type(field, text)
  click(tab, "Record")
}

// Opens a probe by the number on its post, whatever the form suggests.
pub fn visit(tab: BrowserTab, number: Int) { click(tab, css(".strip button:nth-child({number})")) }

pub fn read_methane(tab: BrowserTab, methane: Str) {
  click(tab, "Yes, sample it")
  enter(tab, "Methane", methane)
}

pub fn read_low(tab: BrowserTab, methane: Str, water: Str? = none) {
  read_methane(tab, methane)
  if water is some(choice) { click(tab, choice) }
  click(tab, "Healthy")
}

pub fn read_high(tab: BrowserTab, methane: Str, repeat: Str, meters_to_home: Str? = none) {
  read_methane(tab, methane)
  enter(tab, "Repeat", repeat)
  click(tab, "Dry")
  if meters_to_home is some(meters) {
    click(tab, "A home")
    enter(tab, "Distance", meters)
  } else {
    click(tab, "No building")
  }

  click(tab, "Dead grass")
}

pub fn skip(tab: BrowserTab) {
  click(tab, "No, skip it")
  click(tab, "Gate locked")
}

pub fn correct_methane(tab: BrowserTab, methane: Str) {
  click(tab, "Change Methane")
  enter(tab, "Methane", methane)
}
