// Leaving a high probe before its questions are all answered.
import ./entry { Question, is_high }
import ./ring { Probe }
import ./round { Report, Round, statuses_of, with_answer }
import ./route { is_finished }

// Whether to offer "I had to leave".
pub fn can_leave(report: Report, probe: Probe) -> Bool {
  report.status(probe) == :high and not is_finished(report, probe)
}

// She's never held at a high probe, and never has to give up its reading to get away.
pub proof fn leaving_finishes_a_high_probe(round: Round, probe: Probe) {
  spec after = with_answer(round, probe, :had_to_leave).report()

  require is_high(round.typed[probe])

  claim can_leave(round.report(), probe) == not is_finished(round.report(), probe)
  claim is_finished(after, probe) and is_high(after.entries[probe])
  claim if can_leave(round.report(), probe) { after.entries[probe].was_left }
}

// Leaving a probe takes no answer out of the report, and changes no stretch.
pub proof fn leaving_changes_nothing_else(round: Round, probe: Probe) {
  spec (before, after) = (round.report(), with_answer(round, probe, :had_to_leave).report())

  claim after.stretches == before.stretches
  claim every other: Probe {
    every question: Question {
      question == :leaving
        or after.entries[other].answer(question) == before.entries[other].answer(question)
    }
  }

  prove statuses_of(with_answer(round, probe, :had_to_leave).typed) == statuses_of(round.typed)
}
