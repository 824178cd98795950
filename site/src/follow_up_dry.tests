// A Dry that she gave at a high probe, or one that a search had reached, comes and goes with that.
import random
import test_tabs { BrowserTab, css, open_tab }
import ./read_back {
  both_offers, download, headlines, left_out, line, offers, results, water_question,
}
import ./saves { open_round, open_save }
import ./sketches { sketched }
import ./steps { click, correct_methane, read_high, read_low, visit }

with test_tabs

fn correct_gp2(tab: BrowserTab, methane: Str) {
  visit(tab, 2)
  correct_methane(tab, methane)
}

test "a correction sets aside each Dry that its search asked for, and changing back restores them" {
  set_time_limit(120s)
  tab = open_tab("/")
  visit(tab, 2)
  read_high(tab, "3.0", "3.0")
  for (number, methane) in [(1, "0.2"), (3, "0.1")] {
    click(tab, "Go to GP{number}")
    read_low(tab, methane, water: "Dry")
  }

  correct_gp2(tab, "0.3")
  for _ in 0..2 {
    expect results(tab)[..3] == ["Low", "Low", "Low"]
    for number in 1..=3 {
      visit(tab, number)
      expect left_out(tab).has("Water: Dry") and offers(tab) == both_offers
    }

    expect download(tab)[1].join(",") == "GP1,Low,0.2,,,,,Healthy,,"
    tab.reload()
  }

  correct_gp2(tab, "3.0")
  expect ["GP1: Low and dry", "GP2: High", "GP3: Low and dry"].all(name => tab.is_visible(name))
  expect headlines(tab) == ["High methane is bounded between GP1 and GP3"]
}

// She finds GP1 dry unasked, and then a search from GP2 reaches it and GP3.
fn dip_and_then_search() -> BrowserTab {
  tab = open_tab("/")
  read_low(tab, "0.2", water: "It's dry")
  click(tab, "Go to GP2")
  read_high(tab, "3.0", "3.0")
  click(tab, "Go to GP3")
  read_low(tab, "0.1", water: "Dry")
  tab
}

test "It's dry outlasts a correction, and brings back a Dry that was set aside" {
  set_time_limit(120s)
  tab = dip_and_then_search()
  correct_gp2(tab, "0.3")
  expect results(tab)[..3] == ["Low and dry", "Low", "Low"]
  visit(tab, 3)
  click(tab, "It's dry")
  expect left_out(tab).is_empty()
  tab.reload()
  expect results(tab)[..3] == ["Low and dry", "Low", "Low and dry"]
}

test "a Dry becomes a follow-up if she gives it again during a search" {
  set_time_limit(120s)
  tab = dip_and_then_search()
  visit(tab, 1)
  for press in ["Change Water", "Dry"] { click(tab, press) }

  correct_gp2(tab, "0.3")
  expect results(tab)[..3] == ["Low", "Low", "Low"]
}

test "a Dry that an older build saved is a follow-up, which any search restores" {
  dry = `{"access":"sampled","methane":0.2,"water":"dry","ground":"healthy"}`
  tab = open_save(`{"round":{"typed":[` + dry + `,{}`.repeat(11) + "]}}")
  expect tab.is_visible("GP1: Low") and left_out(tab) == ["Water: Dry"]
  click(tab, "Go to GP2")
  read_high(tab, "3.0", "3.0")
  expect line(tab, 1) == "GP1|Low and dry|0.2||Dry|||Healthy|Closed end|"
}

test "the worked example's Dry answers are all follow-ups" {
  tab = open_tab("/")
  click(tab, "See a worked example")
  for number in [4, 5] {
    visit(tab, number)
    correct_methane(tab, "0.3")
  }

  expect tab.texts(css(".report [data-label=Water] span")) == ["Flooded"]
}

// What she last said of a probe. `water` is "Dry", "Flooded" or blank.
data Said { is_high: Bool = false, water: Text = "", was_reached: Bool = false }

// Whether a high reading is at this probe, or has only floods between it and this probe.
fn search_reaches(said: [Said], probe: Int) -> Bool {
  said[probe].is_high or [1, 11].any(step => {
    var at = (probe + step) % 12
    while not said[at].is_high and said[at].water == "Flooded" { at = (at + step) % 12 }

    said[at].is_high
  })
}

fn reported_water(said: [Said], probe: Int) -> Text {
  is_follow_up = said[probe].water == "Dry" and said[probe].was_reached
  if is_follow_up and not search_reaches(said, probe) { "" } else { said[probe].water }
}

test "while two tabs dip and correct, a probe's water is what she last said, if that applies" {
  set_time_limit(120s)
  var dice = random.new(each(1, 2))
  var said = List.filled(12, Said {}), has_volunteered_dry = false, has_closed_an_end = false

  // GP3's Dry is from a search that a correction has ended.
  var round = sketched("uuuuuuuuuuuu")
  round.record(1, :methane(3.0))
  round.record(2, :water(:dry))
  round.record(1, :methane(0.2))
  said[2] = Said { water: "Dry", was_reached: true }
  tabs = [open_round(round), open_tab("/")]
  for _ in 0..30 {
    (which, probe) = (dice.below(2), dice.below(6))
    (tab, other) = (tabs[which], tabs[1 - which])
    visit(tab, probe + 1)
    shown = reported_water(said, probe)
    expect left_out(tab).has("Water: Dry") == (shown != said[probe].water)
    is_offered = shown == "" and not search_reaches(said, probe)
    is_asked = shown == "" and not is_offered and not said[probe].is_high
    expect (offers(tab) == both_offers) == is_offered
    expect tab.is_visible(water_question) == is_asked

    (water, offer) = if dice.below(3) == 0 {
      ("Flooded", "It's flooded")
    } else {
      ("Dry", "It's dry")
    }

    if dice.below(3) == 0 {
      // With more high readings than this, the searches would leave no routine probe.
      said[probe].is_high = dice.below(3) == 0
      correct_methane(tab, if said[probe].is_high { "3.0" } else { "0.2" })
    } else if is_offered or is_asked {
      click(tab, if is_offered { offer } else { water })
      said[probe].water = water
      said[probe].was_reached = is_asked
      if is_offered and water == "Dry" { has_volunteered_dry = true }
    } else if said[probe].water != "" {
      click(tab, "Change Water")
      click(tab, "Not checked")
      said[probe].water = ""
    }

    for index, last in said[..7] {
      cells = other.texts(css(".report tbody tr:nth-child({index + 1}) > *"))
      expect cells[4] == reported_water(said, index)
      expect (cells[1] == "Low and dry") == (cells[4] == "Dry" and not last.is_high)
      expect (cells[8] == "Closed end")
        == (cells[1] == "Low and dry" and search_reaches(said, index))
      if cells[8] == "Closed end" { has_closed_an_end = true }
    }
  }

  expect has_volunteered_dry and has_closed_an_end
}
