// What's saved in the browser, and what the page says when saving fails.
import json
import random
import test_tabs { BrowserTab, css, open_tab, role }
import ./entry { Tenths }
import ./questions { choice_text, choices, prompt }
import ./read_back { actions, call_lines, masthead_dates, offers, results }
import ./saves { open_save, put_save, saved_text }
import ./steps { click, correct_methane, enter, read_low, visit }

with test_tabs

// A notebook, as plainly as it can be kept.
data Model { answers: Map<(Int, Question), Answer> = Map(), at: Int = 0 }

fn expect_saved(tab: BrowserTab, model: Model) {
  saved = saved_text(tab).map(text => json.decode<Notebook>(text)) else Notebook(Round())
  expect saved.at == model.at
  for probe, entry in saved.round.typed {
    for question in Question.all {
      expect entry.answer(question) == model.answers.get((probe, question))
    }
  }
}

// Answers whichever question is open. `pick` chooses the answer.
fn answer_open_question(tab: BrowserTab, pick: Int) -> Answer? {
  shown = tab.texts(css("#prompt"))
  question = try Question.all.first_where(it => shown == [prompt(it)])
  tenths = pick % 25
  match question {
    :methane => {
      enter(tab, "Methane", "{tenths / 10}.{tenths % 10}")
      :methane(Tenths.units(tenths))
    }
    :repeat => {
      enter(tab, "Repeat", "{tenths / 10},{tenths % 10}")
      :repeat(Tenths.units(tenths))
    }
    :distance => {
      enter(tab, "Distance", "{pick % 51}")
      :distance(pick % 51)
    }
    else => {
      answer = choices(question)[pick % choices(question).size]
      click(tab, choice_text(answer))
      answer
    }
  }
}

fn take_offer(tab: BrowserTab, edit model: Model, pick: Int) {
  offered = offers(tab)
  offer = offered[pick % offered.size]
  click(tab, offer)
  match offer {
    "It's dry" => model.answers[(model.at, :water)] = :water(:dry)
    "It's flooded" => model.answers[(model.at, :water)] = :water(:flooded)
    "I had to leave" => model.answers[(model.at, :leaving)] = :had_to_leave
    "Carry on here" => _ = model.answers.swap_remove((model.at, :leaving))
    else => panic("the form offers nothing else")
  }
}

test "two tabs, the example and new rounds leave saved just what a plain list has" {
  set_time_limit(120s)
  var dice = random.new(each(1, 2, 3, 4, 5, 6))
  tabs = [open_tab("/"), open_tab("/")]
  var hers = Model {}, example_at: List<Int?> = [none, none]
  for _ in 0..60 {
    (which, pick) = (dice.below(2), dice.below(1000))
    (tab, is_hers) = (tabs[which], example_at[which] is none)
    match dice.below(20) {
      0..=2 => {
        visit(tab, pick % 4 + 1)
        if is_hers { hers.at = pick % 4 } else { example_at[which] = pick % 4 }
      }
      3..=4 => {
        click(tab, if is_hers { "See a worked example" } else { "Back to my round" })
        example_at[which] = if is_hers { some(6) } else { none }
      }
      5 => {
        tab.reload()
        example_at[which] = none
      }
      6..=7 if is_hers and not hers.answers.is_empty() => {
        click(tab, "New round")
        expect_saved(tab, hers)
        match pick % 3 {
          0 => click(tab, "Cancel")
          1 => tab.press("escape")
          else => {
            click(tab, "Erase and start")
            hers = Model {}
          }
        }
      }
      8..=10 => {
        topics = tab.texts(css(".answered > span:first-child"))
        if not topics.is_empty() { click(tab, "Change {topics[pick % topics.size]}") }
      }
      11..=12 if is_hers and tab.count(css(".offer")) > 0 => take_offer(tab, edit hers, pick)
      else => if answer_open_question(tab, pick) is some(answer) and is_hers {
        hers.answers[(hers.at, answer.question)] = answer
      }
    }

    expect_saved(tab, hers)
    for index, open in tabs {
      expect open.texts(css(".field-form h2"))[0]
        .starts_with("GP{(example_at[index] else hers.at) + 1} ")
    }
  }
}

// This is none if what's stored can't be read.
fn saved_answers(tab: BrowserTab) -> Map<(Int, Question), Answer>? {
  var answers = Map<(Int, Question), Answer>()
  text = saved_text(tab) else return answers
  for probe, entry in (try json.try_decode<Notebook>(text)).round.typed {
    for question in Question.all {
      if entry.answer(question) is some(answer) { answers[(probe, question)] = answer }
    }
  }

  answers
}

test "the page has a warning exactly while what's stored isn't what it shows" {
  set_time_limit(120s)
  var dice = random.new(each(1, 2, 3))
  tab = open_tab("/")
  var shown = Map<(Int, Question), Answer>()
  for probe in 0..12 {
    match dice.below(6) {
      0 => {
        tab.reload()
        shown = saved_answers(tab) else Map()
      }
      1 => if saved_text(tab) is some(text) {
        put_save(tab, text[..text.size / 2])
        tab.reload()
        shown = Map()
      }
      else => {}
    }

    expect (tab.texts(role(:alert)).join("") == "") == (saved_answers(tab) == shown)

    tab.set_storage_full(dice.below(2) == 0)
    visit(tab, probe + 1)
    for _ in 0..2 {
      answer = answer_open_question(tab, dice.below(1000)) else panic("a probe has two questions")
      shown[(probe, answer.question)] = answer
      if tab.is_visible("Dismiss") { click(tab, "Dismiss") }
      expect (tab.texts(role(:alert)).join("") == "") == (saved_answers(tab) == shown)
    }
  }
}

test "an answer goes to the probe in sight, though another tab has just moved on and saved" {
  tab = open_tab("/")
  theirs = `{"round":{"typed":[{},{},{},{},{"access":"skipped"},{},{},{},{},{},{},{}]},"at":4}`
  put_save(tab, theirs, is_heard: false)
  expect tab.texts(css(".field-form h2")) == ["GP1 at the main gate"]
  click(tab, "Yes, sample it")

  var both = Model { at: 4 }
  both.answers[(0, :access)] = :access(:sampled)
  both.answers[(4, :access)] = :access(:skipped)
  expect_saved(tab, both)
}

test "she's told when an answer can't be saved" {
  tab = open_tab("/")
  tab.set_storage_full(true)
  click(tab, "Yes, sample it")
  expect tab.has_text(role(:alert), "Your changes couldn't be saved on this device.")
}

test "she's still warned that answers aren't being saved, after she has dismissed the notice" {
  tab = open_tab("/")
  tab.set_storage_full(true)
  click(tab, "Yes, sample it")
  click(tab, "Dismiss")
  enter(tab, "Methane", "4.2")
  expect tab.texts(role(:alert)).any(text => text.contains("Download or print the report"))
}

test "she's told when her saved round can't be read" {
  tab = open_tab("/")
  read_low(tab, "0.2")
  saved = saved_text(tab) else panic("an answer is saved")
  put_save(tab, saved.replace("healthy", "boggy"))
  tab.reload()
  expect tab.texts(role(:alert)).any(text => text.contains("can't be read"))
}

test "a saved round opens with its place, dates, draft, calls and both kinds of Dry" {
  tab = open_save("""
    \{"round":\{"typed":[
      \{"access":"sampled","methane":0.2,"water":"dry","is_dry_unprompted":true,"ground":"healthy"},
      \{"access":"sampled","methane":7.0,"building":"home","distance":20,"was_left":true},
      \{"access":"sampled","methane":0.2,"water":"dry","ground":"healthy"},
      \{"access":"sampled"},\{},\{},\{},\{},\{},\{},\{},\{}]},
     "at":3,"begun_on":"2027-01-07","other_days":["2027-01-08"],"drafts":[[[3,"methane"],"0."]],
     "calls":[\{"outcome":"reached",
       "about":[\{"probe":1,"percent":7.0,"building":"home","distance":20}],
       "made_at":\{"day":"2027-01-08","hour":9,"minute":5}}]}
    """)
  expect tab.has_text(css(".field-form h2"), "GP4 ") and tab.value("Methane") == "0."
  expect masthead_dates(tab) == ["Jan 7, 2027", "Jan 8, 2027"]
  expect results(tab)[..3] == ["Low and dry", "High: left unfinished", "Low and dry"]
  expect actions(tab) == ["Reported 2027-01-08 09:05"]

  visit(tab, 2)
  correct_methane(tab, "0.3")
  expect results(tab)[..3] == ["Low and dry", "Low", "Low"]
  expect call_lines(tab) == ["2027-01-08 09:05 · Reached · GP2 (no longer urgent)"]
}
