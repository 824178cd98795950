// Leaving a high probe before its questions are all answered.
import ./buildings { headline_building }
import ./entry { Question, Status, is_high }
import ./finding { finding }
import ./headline { finding_headline, headline, subhead }
import ./ring { Probe }
import ./round { Report, Round, statuses_of, with_answer }
import ./route { is_finished }
import ./stretch { Stretch }
import ./urgency { hazard_at }
import ./verdict { verdict }

// Whether to offer "I had to leave".
pub fn can_leave(report: Report, probe: Probe) -> Bool {
  report.status(probe) == :high and not is_finished(report, probe)
}

// She's never held at a high probe, and never has to give up its reading to get away.
pub proof fn leaving_finishes_a_high_probe(round: Round, probe: Probe) {
  spec after = with_answer(round, probe, :had_to_leave).report()

  require is_high(round.typed[probe])

  claim can_leave(round.report(), probe) == not is_finished(round.report(), probe)
  claim is_finished(after, probe) and is_high(after.entries[probe])
  claim if can_leave(round.report(), probe) { after.entries[probe].was_left }
}

// Leaving a probe takes no answer out of the report, and changes no stretch.
pub proof fn leaving_changes_nothing_else(round: Round, probe: Probe) {
  spec (before, after) = (round.report(), with_answer(round, probe, :had_to_leave).report())

  claim after.stretches == before.stretches
  claim every other: Probe {
    every question: Question {
      question == :leaving
        or after.entries[other].answer(question) == before.entries[other].answer(question)
    }
  }

  prove statuses_of(with_answer(round, probe, :had_to_leave).typed) == statuses_of(round.typed)
}

pub proof fn leaving_changes_no_verdict_or_headline(round: Round, probe: Probe) {
  spec (before, after) = (round.report(), with_answer(round, probe, :had_to_leave).report())

  claim every stretch in before.stretches { verdict(after, stretch) == verdict(before, stretch) }
  claim headline(after) == headline(before) and subhead(after) == subhead(before)

  leaving_changes_nothing_else(round, probe)
  the_headline_ignores_leaving(before, after)
  prove every other: Probe { hazard_at(after, other) == hazard_at(before, other) }
}

proof fn the_headline_ignores_leaving(before: Report, after: Report) {
  require after.stretches == before.stretches
  require every probe: Probe {
    after.status(probe) == before.status(probe)
      and after.entries[probe].building == before.entries[probe].building
      and after.entries[probe].distance == before.entries[probe].distance
  }

  claim finding_headline(after) == finding_headline(before)

  prove every stretch: Stretch { after.is_bounded(stretch) == before.is_bounded(stretch) }
  prove finding(after) == finding(before)
  prove headline_building(after) == headline_building(before)
  prove every status: Status { after.probes_with(status) == before.probes_with(status) }
}
