// Saying that a routine probe is dry, without being asked.
import random
import test_tabs { BrowserTab, css, open_tab, wait }
import ./read_back { answers, download, headlines, left_out, line, masthead_dates, offers }
import ./saves { open_round, open_save, saved_text }
import ./sketches { sketched }
import ./steps { click, correct_methane, double_click, enter, read_low, read_methane, visit }

with test_tabs

const both_offers: List<Text> = ["It's dry", "It's flooded"]
const water_question = "Has water flooded the probe?"

fn read_gas_at_gp2(tab: BrowserTab) {
  click(tab, "Go to GP2")
  read_gas(tab)
}

fn read_gas(tab: BrowserTab) {
  read_methane(tab, "3.0")
  enter(tab, "Repeat", "3.0")
  for choice in ["Dry", "No building", "Healthy"] { click(tab, choice) }
}

test "she can say that a low probe is dry, once it has a reading" {
  tab = open_tab("/")
  click(tab, "Yes, sample it")
  expect offers(tab).is_empty()
  enter(tab, "Methane", "0.2")
  expect offers(tab) == both_offers
  for press in each(["It's dry", "Healthy"], ["Healthy", "It's dry"]) { click(tab, press) }

  expect offers(tab).is_empty() and tab.count(css(".set-aside")) == 0
  expect tab.is_focused("Go to GP2")
  expect headlines(tab) == ["No high methane so far, with 11 probes still to read"]
  expect download(tab)[1].join(",") == "GP1,Low and dry,0.2,,Dry,,,Healthy,,"
}

test "a probe that she found dry closes its end at once, until she takes that back" {
  set_time_limit(120s)
  tab = open_tab("/")
  read_low(tab, "0.2", water: "It's dry")
  read_gas_at_gp2(tab)
  expect line(tab, 1) == "GP1|Low and dry|0.2||Dry|||Healthy|Closed end|"
  click(tab, "Go to GP3")
  read_methane(tab, "0.1")
  expect tab.is_visible(water_question) and offers(tab).is_empty()
  click(tab, "Dry")
  click(tab, "Healthy")
  expect headlines(tab) == ["High methane is bounded between GP1 and GP3"]

  visit(tab, 1)
  click(tab, "Change Water")
  click(tab, "Not checked")
  expect line(tab, 1) == "GP1|Low|0.2|||||Healthy|Open end|"
  expect tab.is_visible(water_question) and offers(tab).is_empty()
  expect headlines(tab) == ["High methane has not yet been traced to its edges"]
  click(tab, "Flooded")
  expect tab.is_visible("Go to GP12")
}

test "a probe where she pressed neither offer is finished, until a search reaches it" {
  tab = open_tab("/")
  read_low(tab, "0.2")
  expect tab.is_visible("Round in progress · 1 of 12 probes finished")
  expect line(tab, 1) == "GP1|Low|0.2|||||Healthy||"
  read_gas_at_gp2(tab)
  expect line(tab, 1) == "GP1|Low|0.2|||||Healthy|Open end|" and tab.is_visible("Go to GP1")
}

test "a flood can be changed to Dry and then to Not checked, and both offers fit a phone" {
  tab = open_tab("/")
  visit(tab, 8)
  read_methane(tab, "1.0")
  for press in ["It's flooded", "Change Water", "Dry"] { click(tab, press) }

  expect line(tab, 8) == "GP8|Low and dry|1.0||Dry|||||"
  click(tab, "Change Water")
  click(tab, "Not checked")
  expect line(tab, 8) == "GP8|Low|1.0|||||||"

  tab.resize(340, 700)
  expect offers(tab) == both_offers and not tab.overflows_horizontally(css("html, .field-form"))
  (dry, flooded) = (tab.bounding_box("It's dry"), tab.bounding_box("It's flooded"))
  expect dry.y == flooded.y and dry.x + dry.width < flooded.x
}

test "dry probes in a quiet round mark no end, after a reload and in a second tab too" {
  set_time_limit(120s)
  first = open_tab("/")
  for number in 1..=12 {
    if number > 1 { click(first, "Go to GP{number}") }
    read_low(first, "0.2", water: if number <= 6 { some("It's dry") } else { none })
  }

  expect_half_dipped_round(first)
  first.reload()
  expect_half_dipped_round(first)
  expect_half_dipped_round(open_tab("/"))
}

fn expect_half_dipped_round(tab: BrowserTab) {
  for number in 1..=6 {
    expect line(tab, number) == "GP{number}|Low and dry|0.2||Dry|||Healthy||"
  }

  for number in 7..=12 {
    expect line(tab, number) == "GP{number}|Low|0.2|||||Healthy||"
  }

  expect tab.count(css(".map .closure, .map .notes li")) == 0
  expect tab.texts(css(".kicker, h1, .summary")) == [
    "Round complete",
    "Methane is at or below the trigger at all 12 probes",
    "The highest usable reading is 0.2%, at GP1. The site's trigger is 1.0%.",
  ]
}

test "a dry probe in the worked example changes neither headline, nor her own round" {
  tab = open_tab("/")
  read_low(tab, "0.2")
  saved = saved_text(tab)
  click(tab, "See a worked example")
  before = headlines(tab)
  visit(tab, 1)
  click(tab, "It's dry")
  expect line(tab, 1) == "GP1|Low and dry|0.0||Dry|||Healthy||"
  expect before.size == 2 and headlines(tab) == before
  expect tab.count(css(".map .closure")) == 1
  click(tab, "Back to my round")
  expect tab.is_visible("GP1: Low") and saved_text(tab) == saved
}

test "saying that it's dry counts for the report's dates, and so does taking that back" {
  (first, second) = (open_tab("/"), open_tab("/"))
  read_low(first, "0.2")
  wait(24h)
  click(first, "It's dry")
  expect second.is_visible("GP1: Low and dry") and offers(second).is_empty()
  expect masthead_dates(second) == ["Mar 1, 2027", "Mar 2, 2027"]
  wait(24h)
  click(second, "Change Water")
  click(second, "Not checked")
  expect first.is_visible("GP1: Low") and offers(first) == both_offers
  expect masthead_dates(first) == ["Mar 1, 2027", "Mar 3, 2027"]
}

test "neither a stray Enter nor a double click calls a probe dry" {
  set_time_limit(120s)
  tab = open_tab("/")
  tab.resize(each(340, 1280), 800)
  read_methane(tab, "0.2")
  tab.press("enter")

  // It's dry takes the place of this corner of Healthy.
  healthy = tab.bounding_box("Healthy")
  tab.point_at("Healthy", 10.0, 10.0)
  double_click(tab, "Healthy")
  dry = tab.bounding_box("It's dry")
  expect dry.x < healthy.x + 10.0 < dry.x + dry.width
  expect dry.y < healthy.y + 10.0 < dry.y + dry.height
  expect answers(tab) == ["Sampled", "0.2%", "Healthy"]
  double_click(tab, "It's dry")
  expect answers(tab) == ["Sampled", "0.2%", "Dry", "Healthy"]
  click(tab, "Change Water")
  double_click(tab, "Not checked")
  expect answers(tab) == ["Sampled", "0.2%", "Healthy"]
}

fn results(tab: BrowserTab) -> List<Text> { tab.texts(css(".report [data-label=Result]"))[..3] }

fn correct_gp2(tab: BrowserTab, methane: Str) {
  visit(tab, 2)
  correct_methane(tab, methane)
}

test "a correction sets aside each Dry that its search asked for, and changing back restores them" {
  set_time_limit(120s)
  tab = open_tab("/")
  visit(tab, 2)
  read_gas(tab)
  for (number, methane) in [(1, "0.2"), (3, "0.1")] {
    click(tab, "Go to GP{number}")
    read_low(tab, methane, water: "Dry")
  }

  correct_gp2(tab, "0.3")
  for _ in 0..2 {
    expect results(tab) == ["Low", "Low", "Low"]
    for number in 1..=3 {
      visit(tab, number)
      expect left_out(tab).has("Water: Dry") and offers(tab) == both_offers
    }

    expect download(tab)[1].join(",") == "GP1,Low,0.2,,,,,Healthy,,"
    tab.reload()
  }

  correct_gp2(tab, "3.0")
  expect ["GP1: Low and dry", "GP2: High", "GP3: Low and dry"].all(name => tab.is_visible(name))
  expect headlines(tab) == ["High methane is bounded between GP1 and GP3"]
}

// She finds GP1 dry unasked, and then a search from GP2 reaches it and GP3.
fn dip_and_then_search() -> BrowserTab {
  tab = open_tab("/")
  read_low(tab, "0.2", water: "It's dry")
  read_gas_at_gp2(tab)
  click(tab, "Go to GP3")
  read_low(tab, "0.1", water: "Dry")
  tab
}

test "It's dry outlasts a correction, and brings back a Dry that was set aside" {
  set_time_limit(120s)
  tab = dip_and_then_search()
  correct_gp2(tab, "0.3")
  expect results(tab) == ["Low and dry", "Low", "Low"]
  visit(tab, 3)
  click(tab, "It's dry")
  expect left_out(tab).is_empty()
  tab.reload()
  expect results(tab) == ["Low and dry", "Low", "Low and dry"]
}

test "a Dry becomes a follow-up if she gives it again during a search" {
  set_time_limit(120s)
  tab = dip_and_then_search()
  visit(tab, 1)
  for press in ["Change Water", "Dry"] { click(tab, press) }

  correct_gp2(tab, "0.3")
  expect results(tab) == ["Low", "Low", "Low"]
}

test "a Dry that an older build saved is a follow-up, which any search restores" {
  dry = `{"access":"sampled","methane":0.2,"water":"dry","ground":"healthy"}`
  tab = open_save(`{"round":{"typed":[` + dry + `,{}`.repeat(11) + "]}}")
  expect tab.is_visible("GP1: Low") and left_out(tab) == ["Water: Dry"]
  read_gas_at_gp2(tab)
  expect line(tab, 1) == "GP1|Low and dry|0.2||Dry|||Healthy|Closed end|"
}

test "the worked example's Dry answers are all follow-ups" {
  tab = open_tab("/")
  click(tab, "See a worked example")
  for number in [4, 5] {
    visit(tab, number)
    correct_methane(tab, "0.3")
  }

  expect tab.texts(css(".report [data-label=Water] span")) == ["Flooded"]
}

// What she last said of a probe. `water` is "Dry", "Flooded" or blank.
data Said { is_high: Bool = false, water: Text = "", was_in_search: Bool = false }

// Whether a high reading is at this probe, or has only floods between it and this probe.
fn is_in_search(said: [Said], probe: Int) -> Bool {
  said[probe].is_high or [1, 11].any(step => {
    var at = (probe + step) % 12
    while not said[at].is_high and said[at].water == "Flooded" { at = (at + step) % 12 }

    said[at].is_high
  })
}

fn reported_water(said: [Said], probe: Int) -> Text {
  is_follow_up = said[probe].water == "Dry" and said[probe].was_in_search
  if is_follow_up and not is_in_search(said, probe) { "" } else { said[probe].water }
}

test "while two tabs dip and correct, a probe's water is what she last said, if that applies" {
  set_time_limit(120s)
  var dice = random.new(each(1, 2))
  var said = List.filled(12, Said {}), has_volunteered_dry = false, has_closed_an_end = false

  // GP3's Dry is from a search that a correction has ended.
  var round = sketched("uuuuuuuuuuuu")
  round.record(1, :methane(3.0))
  round.record(2, :water(:dry))
  round.record(1, :methane(0.2))
  said[2] = Said { water: "Dry", was_in_search: true }
  tabs = [open_round(round), open_tab("/")]
  for _ in 0..30 {
    (which, probe) = (dice.below(2), dice.below(6))
    (tab, other) = (tabs[which], tabs[1 - which])
    visit(tab, probe + 1)
    shown = reported_water(said, probe)
    expect left_out(tab).has("Water: Dry") == (shown != said[probe].water)
    is_offered = shown == "" and not is_in_search(said, probe)
    is_asked = shown == "" and not is_offered and not said[probe].is_high
    expect (offers(tab) == both_offers) == is_offered
    expect tab.is_visible(water_question) == is_asked

    (water, offer) = if dice.below(3) == 0 {
      ("Flooded", "It's flooded")
    } else {
      ("Dry", "It's dry")
    }

    if dice.below(3) == 0 {
      // With more high readings than this, the searches would leave no routine probe.
      said[probe].is_high = dice.below(3) == 0
      correct_methane(tab, if said[probe].is_high { "3.0" } else { "0.2" })
    } else if is_offered or is_asked {
      click(tab, if is_offered { offer } else { water })
      said[probe].water = water
      said[probe].was_in_search = is_asked
      if is_offered and water == "Dry" { has_volunteered_dry = true }
    } else if said[probe].water != "" {
      click(tab, "Change Water")
      click(tab, "Not checked")
      said[probe].water = ""
    }

    for index, last in said[..7] {
      cells = other.texts(css(".report tbody tr:nth-child({index + 1}) > *"))
      expect cells[4] == reported_water(said, index)
      expect (cells[1] == "Low and dry") == (cells[4] == "Dry" and not last.is_high)
      expect (cells[8] == "Closed end") == (cells[1] == "Low and dry" and is_in_search(said, index))
      if cells[8] == "Closed end" { has_closed_an_end = true }
    }
  }

  expect has_volunteered_dry and has_closed_an_end
}
