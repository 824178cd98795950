import test_tabs { css, open_tab, wait }
import ./steps { click, read_high, read_low }

with test_tabs

test "a stretch across the first probe is drawn in one piece, with each end as it stands" {
  tab = open_tab("/")
  read_high(tab, "4.2", "5.5", meters_to_home: "30")
  click(tab, "Go to GP12")
  read_low(tab, "0.1", water: "Flooded")
  click(tab, "Go to GP11")
  read_low(tab, "0.3", water: "Dry")
  expect tab.texts(css(".fence-cutaway .name")).join(" ")
    == "GP2 GP3 GP4 GP5 GP6 GP7 GP8 GP9 GP10 GP11 GP12 GP1 GP2"
  expect tab.texts(css(".fence-cutaway .figure")) == ["0.3%", "flooded", "5.5%"]
  expect tab.count(css(".fence-cutaway .water")) == 1
  expect tab.count(css(".fence-cutaway [data-probe='12'] .water")) == 1
  expect tab.count(css(".fence-cutaway [data-probe='1'] :is(.cloud, .building, .dead)")) == 3

  // GP11 is in the tenth column, and GP2 in the last.
  expect tab.texts(css(".bracket")) == ["Not bounded"]
  expect tab.count(css(".fence-cutaway [data-span=possible]")) == 2
  expect tab.attribute(css(".fence-cutaway [data-span=open]"), "x") == "810"
  expect tab.attribute(css(".bracket .closed"), "transform") == "translate(672 -68) scale(-1 1)"
  expect tab.attribute(css(".bracket .open"), "transform") == "translate(878 -68) scale(1 1)"

  // The three lengths of fence are 103, 98 and 91 m.
  click(tab, "Go to GP2")
  read_low(tab, "0", water: "Dry")
  expect tab.texts(css(".bracket")) == ["Bounded, 290 m"]
  expect tab.count(css(".bracket .closed")) == 2
}

test "a cutaway that she has zoomed in on is still printed with its verdict" {
  tab = open_tab("/")
  click(tab, "See a worked example")
  click(tab, "Zoom in")
  wait(1s)
  tab.set_printing(true)
  expect tab.bounding_box(css(".bracket text")).overlaps(tab.bounding_box(css(".viewer")))
}
