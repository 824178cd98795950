import test_tabs { css, open_tab }
import ./entry { Answer }
import ./headline { headline }
import ./read_back { headlines }
import ./round { Round }
import ./saves { open_round }
import ./sketches { school_round, tied_round }
import ./steps { click, correct_methane, visit }

// The headline once GP1, with a home at 0 m, has had these answers.
fn headline_after(answers: [Answer]) -> Text {
  var round = Round()
  for answer in [Answer.access(:sampled), :building(:home), :distance(0)] {
    round.record(0, answer)
  }

  for answer in answers { round.record(0, answer) }

  headline(round.report())
}

test "a probe is urgent from 5.0%, counting its repeat" {
  expect headline_after([:methane(4.9), :repeat(4.9)]).starts_with("High methane")
  expect headline_after([:methane(each(1.1, 4.9)), :repeat(5.0)])
    == "Urgent: 5.0% methane at GP1, 0 m from a home"
}

test "a low repeat, water and leaving don't cancel it" {
  expect headline_after([
    :methane(5.0),
    :repeat(0.2),
    :water(:flooded),
    each(Answer.had_to_leave, Answer.carried_on),
  ]) == "Urgent: 5.0% methane at GP1, 0 m from a home"
}

test "a probe isn't urgent with no building, or by answers that were set aside" {
  correction = each(Answer.building(:nothing), Answer.methane(1.0), Answer.access(:skipped))
  expect not headline_after([:methane(60.0), :repeat(60.0), correction]).starts_with("Urgent")
}

test "an urgent probe takes the headline and the cross-section, though its stretch is bounded"
    with test_tabs {
  tab = open_round(school_round())
  expect headlines(tab) == [
    "Urgent: 14.5% methane at GP5, 20 m from a school",
    "High methane 15 m from a workplace is bounded, in 2 separate stretches",
  ]
  visit(tab, 9)
  expect tab.is_visible("Across the fence at GP5")
  visit(tab, 2)
  expect tab.is_visible("Across the fence at GP2")
}

test "a tie between urgent probes goes to the lower, and a higher one with no building is passed over"
    with test_tabs {
  var round = tied_round()
  for answer in [Answer.access(:sampled), :methane(60.0), :building(:nothing)] {
    round.record(5, answer)
  }

  tab = open_round(round)
  expect headlines(tab)[0] == "Urgent: 8.0% methane at GP1, 30 m from a home"
  expect tab.texts(css(".summary"))[0].contains("reaching 8.0% at GP1.")
}

test "the worked example has an urgent headline" with test_tabs {
  tab = open_tab("/")
  click(tab, "See a worked example")
  expect headlines(tab) == [
    "Urgent: 7.9% methane at GP4, 25 m from a home",
    "High methane 25 m from a home has not yet been traced to its edges",
  ]
}

test "the map and the paragraphs mark just what's urgent" with test_tabs {
  tab = open_round(school_round())
  expect tab.texts(css(".map .marker:has(.urgent) text")) == ["5", "14.5%", "Urgent"]
  expect tab.texts(css(".notes [data-status=high] b")) == ["GP2 · 1.1%", "Urgent: GP5 · 14.5%"]
  expect tab.texts(css(".summary b")) == ["Bounded", "Urgent", "Bounded"]
  expect tab.has_text(css(".summary:has(.urgent)"), "GP5 read above")

  visit(tab, 2)
  correct_methane(tab, "5")
  expect tab.texts(css(".map .marker:has(.urgent) .post-number")) == ["2", "5"]
  expect tab.texts(css(".summary b")) == ["Urgent", "Bounded", "Urgent", "Bounded"]
}
