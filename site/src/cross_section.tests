import test_tabs { css, open_tab }
import ./read_back { cross_section_says, line, map_notes }
import ./steps { click, correct_methane, read_high, read_low, read_methane, visit }

with test_tabs

test "the cross-section shows the high probe she's at, or else the one nearest a building" {
  tab = open_tab("/")
  labels = css(".cross-section :is(.name, .figure, .distance)")
  read_high(tab, "4.2", "4.0", meters_to_home: "30")
  visit(tab, 2)
  read_high(tab, "9.0", "9.5")
  expect tab.texts(labels) == ["GP2", "9.5%"]
  expect cross_section_says(tab, "It reached 9.5%, against a trigger of 1.0%.")
  expect cross_section_says(tab, "No building stands within 50 m")
  visit(tab, 3)
  expect tab.texts(labels) == ["GP1", "4.2%", "30 m"]
  expect cross_section_says(tab, "A home stands 30 m away.")
}

test "gas and a building are drawn only while the reading is high" {
  tab = open_tab("/")
  drawn = css(".cross-section :is(.cloud, .building)")
  read_high(tab, "4.2", "4.0", meters_to_home: "30")
  expect tab.count(drawn) == 2
  correct_methane(tab, "0.4")
  expect tab.count(drawn) == 0
  expect cross_section_says(tab, "It read 0.4%, which is not above the 1.0% trigger.")
}

test "with no building about, it shows the highest reading" {
  tab = open_tab("/")
  read_high(tab, "4.2", "4.0")
  visit(tab, 2)
  read_high(tab, "9.0", "9.5")
  visit(tab, 3)
  expect tab.is_visible("Across the fence at GP2")
}

test "away from a high probe, the cross-section shows the building that the headline names" {
  set_time_limit(120s)
  tab = open_tab("/")
  read_high(tab, "3.0", "3.0", meters_to_home: "20")
  visit(tab, 12)
  read_high(tab, "3.0", "3.0", meters_to_home: "20")
  click(tab, "Change Building")
  click(tab, "A school")
  for number in [11, 2] {
    visit(tab, number)
    read_low(tab, "0.2", water: "Dry")
  }

  expect tab.has_text(css("h1"), "20 m from a home is bounded")
  expect tab.has_text(css(".summary"), "A home stands 20 m from GP1.")

  visit(tab, 6)
  read_high(tab, "2.0", "2.0", meters_to_home: "45")
  click(tab, "Change Building")
  click(tab, "A workplace")
  expect tab.has_text(css("h1"), "45 m from a workplace is not yet bounded")
  visit(tab, 5)
  expect tab.is_visible("Across the fence at GP6")
  expect cross_section_says(tab, "A workplace stands 45 m away.")
  visit(tab, 12)
  expect tab.is_visible("Across the fence at GP12")

  // Now the headline names none, so it's the nearest of all.
  visit(tab, 6)
  click(tab, "Change Building")
  click(tab, "No building")
  visit(tab, 5)
  expect tab.is_visible("Across the fence at GP1")
}

test "it says why nothing is known at a probe that's unread, skipped or flooded" {
  tab = open_tab("/")
  expect cross_section_says(
    tab,
    "Its slots let in the air from the gravel. It has not been read yet.",
  )

  click(tab, "No, skip it")
  expect line(tab, 1) == "GP1|Skipped||||||||"
  expect map_notes(tab) == ["GP1 · skipped Not sampled, so it can't count as low."]
  expect cross_section_says(tab, "It was skipped, so nothing is known about the soil here.")

  visit(tab, 2)
  read_methane(tab, "0.2")
  click(tab, "It's flooded")
  expect cross_section_says(
    tab,
    "Water covers its slots, so its reading says nothing about the soil.",
  )
}
