// What the form asks next, and where it sends the technician after that.
import ./entry { Answer, Question, is_high, is_valid_low }
import ./follow_ups { asks_and_reports_what_applies }
import ./ring { Probe, probe_count, steps_clockwise }
import ./round { Report, Round, with_answer }

pub fn next_question(report: Report, probe: Probe) -> Question? {
  claim (result is none) == every question: Question { not is_waiting(report, probe, question) }
  claim if result is some(question) { is_waiting(report, probe, question) }

  Question.all.first_where(question => is_waiting(report, probe, question))
}

// Whether the form has a line for this question. A probe that she has left keeps only its answers.
pub fn is_on_form(report: Report, probe: Probe, question: Question) -> Bool {
  entry = report.entries[probe]
  question != :leaving
    and report.asks(probe, question)
    and (not entry.was_left or entry.answer(question) is not none)
}

pub fn is_waiting(report: Report, probe: Probe, question: Question) -> Bool {
  is_on_form(report, probe, question) and report.entries[probe].answer(question) is none
}

pub fn is_finished(report: Report, probe: Probe) -> Bool { next_question(report, probe) is none }

// A number's question loses its line only to an answer that it hangs on, or to leaving it waiting.
pub proof fn a_number_stays_on_the_form(
  round: Round,
  at: Probe,
  answer: Answer,
  probe: Probe,
  question: Question,
) {
  spec after = with_answer(round, at, answer)
  spec may_drop_it = at == probe
    and (answer.question is (:access | :methane | :building)
      or (answer == :had_to_leave and is_waiting(round.report(), probe, question)))

  claim if question is (:methane | :repeat | :distance) and not may_drop_it {
    is_on_form(after.report(), probe, question) or not is_on_form(round.report(), probe, question)
  }

  asks_and_reports_what_applies(round, probe, question)
  asks_and_reports_what_applies(round, probe, :leaving)
  asks_and_reports_what_applies(after, probe, question)
  asks_and_reports_what_applies(after, probe, :leaving)
}

// Whether to offer "It's dry" and "It's flooded".
pub fn can_report_water(report: Report, probe: Probe) -> Bool {
  spec entry = report.entries[probe]

  // Every probe with a reading has one way to report on its water: this, or the question.
  claim (result or report.asks(probe, :water))
    == (entry.access == :sampled and entry.methane is not none)
  claim not (result and report.asks(probe, :water))

  report.status(probe) == :unchecked and not report.is_reached(probe)
}

// Once she has said that a probe is dry, only her next word on its water changes that. Whatever
// else she answers, there or anywhere, she isn't asked again, and so isn't sent back for it.
pub proof fn a_dry_probe_is_not_asked_again(round: Round, probe: Probe, at: Probe, answer: Answer) {
  spec after = with_answer(round, at, answer)

  require if at == probe and answer.question == :water {
    answer == :water(:dry)
  } else {
    round.typed[probe].water == :dry
  }

  claim after.typed[probe].water == :dry
  claim next_question(after.report(), probe) != :water
  claim if is_valid_low(after.typed[probe]) and after.typed[probe].ground is not none {
    every from: Probe { next_stop(after.report(), from) != probe }
  }
}

// This is none when the round is over.
pub fn next_stop(report: Report, from: Probe) -> Probe? {
  claim (result is none) == every probe: Probe { is_finished(report, probe) }
  claim if result is some(stop) { not is_finished(report, stop) }

  // The routine round waits until the search has nothing left to ask.
  claim if result is some(stop) and not report.is_reached(stop) {
    every probe: Probe {
      if report.is_reached(probe) { is_finished(report, probe) }
    }
  }

  var best: Probe? = none
  for probe in 0..probe_count {
    if is_finished(report, probe) { continue }
    if best is some(rival) and rank(report, from, rival) <= rank(report, from, probe) { continue }
    best = probe
  }

  best
}

// The lowest rank goes first. The search takes the nearest probe, and of two it takes the one
// behind her, so that she ends up ahead, where the round goes on clockwise.
fn rank(report: Report, from: Probe, probe: Probe) -> Int {
  (ahead, behind) = (steps_clockwise(from, probe), steps_clockwise(probe, from))
  if report.is_reached(probe) { min(2 * behind, 2 * ahead + 1) } else { 2 * probe_count + ahead }
}

// When the form says that the round is over, every high reading has had its follow-ups or is
// reported as left, and every stretch is bounded unless there's no probe outside it to try.
pub proof fn never_stops_a_probe_short(round: Round, from: Probe) {
  spec report = round.report()

  require next_stop(round.report(), from) is none

  claim every stretch in report.stretches { report.is_bounded(stretch) or stretch.is_whole_ring() }
  claim every entry in report.entries {
    if is_high(entry) and not entry.was_left {
      entry.repeat is not none and entry.water is not none and entry.building is not none
    }
  }

  // A finished end can't be unread or unchecked, and the search didn't pass it, so it's low and
  // dry.
  prove every stretch in report.stretches {
    report.is_bounded(stretch) or stretch.is_whole_ring()
  } by {
    the_search_settles_a_probe(report, stretch.before())

    // The other end is settled in the same way.
    the_search_settles_a_probe(report, stretch.after())
  }
}

proof fn the_search_settles_a_probe(report: Report, probe: Probe) {
  require report.is_reached(probe), is_finished(report, probe)
  claim report.status(probe) is not (:unread | :unchecked)
}

// She never finds at her desk that a finished probe lacks an answer, unless she said that she had
// to leave it.
pub proof fn a_finished_probe_has_no_blanks(round: Round, probe: Probe) {
  spec entry = round.report().entries[probe]

  require is_finished(round.report(), probe)

  claim entry.access is not none
  claim if entry.access == :skipped { entry.obstacle is not none }
  claim if entry.access == :sampled {
    entry.methane is not none and (entry.ground is not none or entry.was_left)
  }

  claim if entry.building is some(:home | :school | :workplace) {
    entry.distance is not none or entry.was_left
  }
}
