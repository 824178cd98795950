import test_tabs { BrowserTab, css, open_tab }
import ./read_back { headlines }
import ./saves { open_round }
import ./sketches { sketched }
import ./steps { click, enter, read_high, read_low, read_methane, skip, visit }

with test_tabs

// GP2 is urgent throughout, so the headline that gives the finding is the second.
fn ordinary_headline(tab: BrowserTab) -> Text {
  shown = headlines(tab)
  expect shown[0] == "Urgent: 6.2% methane at GP2, 20 m from a home"
  shown[1..].join("|")
}

fn correct_water(tab: BrowserTab, number: Int, water: Str) {
  visit(tab, number)
  click(tab, "Change Water")
  click(tab, water)
}

fn correct_distance(tab: BrowserTab, number: Int, meters: Str) {
  visit(tab, number)
  click(tab, "Change Distance")
  enter(tab, "Distance", meters)
}

// GP2 is bounded, 20 m from a home. GP5 is open, with no building.
fn open_two_stretches() -> BrowserTab {
  tab = open_tab("/")
  read_low(tab, "0.1")
  click(tab, "Go to GP2")
  read_high(tab, "6.0", "6.2", meters_to_home: "20")
  click(tab, "Go to GP1")
  click(tab, "Dry")
  click(tab, "Go to GP3")
  read_low(tab, "0.2", water: "Dry")
  click(tab, "Go to GP4")
  read_low(tab, "0.0")
  expect ordinary_headline(tab) == "High methane 20 m from a home is bounded between GP1 and GP3"
  click(tab, "Go to GP5")
  read_high(tab, "1.5", "1.4")
  tab
}

// The same, with a workplace 40 m from GP5.
fn open_with_workplace() -> BrowserTab {
  tab = open_two_stretches()
  click(tab, "Change Building")
  click(tab, "A workplace")
  enter(tab, "Distance", "40")
  tab
}

test "the headline leaves out a home by a bounded stretch while another is open" {
  tab = open_two_stretches()
  expect ordinary_headline(tab)
    == "High methane is not yet bounded, with 1 of 2 stretches still open"
  expect tab.has_text(css(".summary:has(.bounded)"), "A home stands 20 m from GP2.")
}

test "the headline names a building by the open stretch once it has a distance" {
  tab = open_two_stretches()
  click(tab, "Change Building")
  click(tab, "A workplace")
  expect ordinary_headline(tab)
    == "High methane is not yet bounded, with 1 of 2 stretches still open"
  enter(tab, "Distance", "40")
  expect ordinary_headline(tab)
    == "High methane 40 m from a workplace is not yet bounded, with 1 of 2 stretches still open"
}

test "the headline names the nearest of all only while every stretch is bounded" {
  tab = open_with_workplace()
  click(tab, "Go to GP4")
  click(tab, "Dry")
  click(tab, "Go to GP6")
  read_low(tab, "0.3", water: "Dry")
  expect ordinary_headline(tab)
    == "High methane 20 m from a home is bounded, in 2 separate stretches"

  correct_distance(tab, 5, "5")
  expect ordinary_headline(tab)
    == "High methane 5 m from a workplace is bounded, in 2 separate stretches"
  correct_water(tab, 1, "Flooded")
  expect ordinary_headline(tab)
    == "High methane 20 m from a home is not yet bounded, with 1 of 2 stretches still open"
}

test "the headline follows a stretch that's reopened and closed again" {
  tab = open_with_workplace()
  correct_water(tab, 3, "Flooded")
  expect ordinary_headline(tab)
    == "High methane 20 m from a home is not yet bounded, with 2 of 2 stretches still open"
  correct_water(tab, 3, "Dry")
  expect ordinary_headline(tab)
    == "High methane 40 m from a workplace is not yet bounded, with 1 of 2 stretches still open"
}

test "at equal distances, the headline takes the lower probe of those in open stretches" {
  tab = open_with_workplace()
  correct_distance(tab, 5, "20")
  expect ordinary_headline(tab)
    == "High methane 20 m from a workplace is not yet bounded, with 1 of 2 stretches still open"
  correct_water(tab, 3, "Flooded")
  expect ordinary_headline(tab)
    == "High methane 20 m from a home is not yet bounded, with 2 of 2 stretches still open"
}

fn after_paragraphs(tab: BrowserTab) -> List<Text> {
  tab.texts(css(".summary:not(:has(.verdict))"))
}

test "a finding names the flooded and skipped probes that are in no stretch, on paper too" {
  set_time_limit(120s)
  tab = open_round(sketched("LHL"))
  expect after_paragraphs(tab).is_empty()
  visit(tab, 7)
  read_low(tab, "0.2", water: "It's flooded")
  for number in [9, 10] {
    visit(tab, number)
    skip(tab)
  }

  for is_printing in [true, false] {
    tab.set_printing(is_printing)
    expect headlines(tab) == ["High methane is bounded between GP1 and GP3"]
    expect tab.texts(css(".summary"))[1..] == [
      "Elsewhere, GP7 was flooded, and can't count as low. "
        + "GP9 and GP10 were skipped, and can't count as low.",
    ]
  }

  visit(tab, 8)
  read_methane(tab, "2.0")
  expect after_paragraphs(tab).is_empty()
  expect tab.texts(css(".summary"))[1].contains(
    "GP7 was flooded, and can't count as low. GP9 and GP10 were skipped, and can't count as low."
  )
}

test "a round can be complete with a stretch that no probe is left to close" {
  set_time_limit(120s)
  tab = open_tab("/")
  read_methane(tab, "2.0")
  enter(tab, "Repeat", "2.0")
  for choice in ["Dry", "No building", "Healthy"] { click(tab, choice) }

  for number in 2..=12 {
    visit(tab, number)
    for choice in ["No, skip it", "Overgrown"] { click(tab, choice) }
  }

  expect tab.texts(css(".kicker, h1, .verdict"))
    == ["Round complete", "High methane may run right round the site", "Not bounded"]
  expect tab.texts(css(".summary"))[0].ends_with("No probe is left that could close it.")
  expect after_paragraphs(tab).is_empty()
}

test "each drawing defines the fill of its own clouds" {
  tab = open_round(sketched("LHL"))
  for drawing in [".map", ".fence-cutaway", ".cross-section"] {
    id = tab.attribute(css("{drawing} radialGradient"), "id") else panic("a gradient has an id")
    expect tab.attribute(css("{drawing} .cloud"), "fill") == "url(#{id})"
  }
}
