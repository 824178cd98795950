// A follow-up is a question that applies only because of another answer. These prove which ones the
// report has, and that a correction loses none. Dry has a rule of its own, in follow_up_dry.stet.
import ./entry { Answer, Entry, Question, is_high }
import ./ring { Probe }
import ./round { Round, statuses_of, with_answer }
import ./stretch { is_reached }

// This says again which questions apply, without any of the code that decides it.
spec fn applies(question: Question, typed: Entry, was_reached: Bool) -> Bool {
  match question {
    :access => true
    :obstacle => typed.access == :skipped
    :methane | :ground => typed.access == :sampled
    :repeat | :building => is_high(typed)
    :distance => is_high(typed) and typed.building is some(:home | :school | :workplace)
    :water => typed.access == :sampled
      and typed.methane is not none
      and (is_high(typed)
        or was_reached
        or typed.water == :flooded
        or (typed.water == :dry and typed.is_dry_unprompted))
    :leaving => is_high(typed)
      and not (typed.repeat is not none
        and typed.water is not none
        and typed.ground is not none
        and typed.building is some(building)
        and (building == :nothing or typed.distance is not none))
  }
}

// The form asks just the questions that apply, and the report has just their answers.
pub proof fn asks_and_reports_what_applies(round: Round, probe: Probe, question: Question) {
  spec (report, typed) = (round.report(), round.typed[probe])
  spec is_asked = applies(question, typed, is_reached(probe, report.stretches))

  claim report.asks(probe, question) == is_asked
  claim report.entries[probe].answer(question)
    == if is_asked { typed.answer(question) } else { none }
}

// This says which follow-ups may be in a report, without going by the code that asks them.
pub proof fn no_stale_follow_ups(round: Round, probe: Probe) {
  spec report = round.report()
  spec (typed, shown) = (round.typed[probe], report.entries[probe])

  claim if is_high(typed) {
    shown.repeat == typed.repeat and shown.water == typed.water and shown.building == typed.building
  } else {
    shown.repeat is none
      and shown.building is none
      and shown.distance is none
      and not shown.was_left
  }

  claim if shown.building == :nothing { shown.distance is none }
  claim if shown.water == :dry {
    typed.is_dry_unprompted or is_reached(probe, report.stretches)
  }

  claim if typed.access == :skipped {
    shown.methane is none and shown.water is none and shown.ground is none
  } else {
    shown.obstacle is none
  }
}

pub proof fn changing_back_restores_the_round(
  round: Round,
  probe: Probe,
  first: Answer,
  second: Answer,
) {
  spec back = with_answer(with_answer(round, probe, second), probe, first)

  require round.typed[probe].answer(second.question) == first

  claim if first.question != :water { back == round }

  // Answering about water settles afresh whether a Dry is a follow-up, and nothing else differs.
  claim every other: Probe {
    back.typed[other]
      == Entry { ..round.typed[other], is_dry_unprompted: back.typed[other].is_dry_unprompted }
  }
}

// If the answer that she changes back to was in the report, every answer there is as it was.
pub proof fn changing_back_restores_the_report(
  round: Round,
  probe: Probe,
  first: Answer,
  second: Answer,
  other: Probe,
  question: Question,
) {
  spec back = with_answer(with_answer(round, probe, second), probe, first)

  require round.report().entries[probe].answer(second.question) == first

  claim back.report().entries[other].answer(question)
    == round.report().entries[other].answer(question)

  asks_and_reports_what_applies(round, probe, second.question)
  changing_back_restores_the_round(round, probe, first, second)
  if first.question == :water {
    prove statuses_of(back.typed) == statuses_of(round.typed)
    prove back.report().stretches == round.report().stretches
    asks_and_reports_what_applies(round, other, question)
    asks_and_reports_what_applies(back, other, question)
  }
}
