import test_tabs { css, open_tab }
import ./steps { correct_methane, read_high, visit }

with test_tabs

test "the cross-section shows the high probe she's at, or else the one nearest a building" {
  tab = open_tab("/")
  labels = css(".cross-section :is(.name, .figure, .distance)")
  read_high(tab, "4.2", "4.0", meters_to_home: "30")
  visit(tab, 2)
  read_high(tab, "9.0", "9.5")
  expect tab.texts(labels) == ["GP2", "9.5%"]
  expect tab.has_text(css(".cross-section"), "It reached 9.5%, against a trigger of 1.0%.")
  expect tab.has_text(css(".cross-section"), "No building stands within 50 m")
  visit(tab, 3)
  expect tab.texts(labels) == ["GP1", "4.2%", "30 m"]
  expect tab.has_text(css(".cross-section"), "A home stands 30 m away.")
}

test "gas and a building are drawn only while the reading is high" {
  tab = open_tab("/")
  drawn = css(".cross-section :is(.cloud, .building)")
  read_high(tab, "4.2", "4.0", meters_to_home: "30")
  expect tab.count(drawn) == 2
  correct_methane(tab, "0.4")
  expect tab.count(drawn) == 0
  expect tab.has_text(css(".cross-section"), "It read 0.4%, which is not above the 1.0% trigger.")
}

test "with no building about, it shows the highest reading" {
  tab = open_tab("/")
  read_high(tab, "4.2", "4.0")
  visit(tab, 2)
  read_high(tab, "9.0", "9.5")
  visit(tab, 3)
  expect tab.is_visible("Across the fence at GP2")
}
