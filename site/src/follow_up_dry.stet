// A Dry is a follow-up if its probe was high, or reached by a search, when she gave it. It's then
// in the report only while one of those is true. Any other Dry is unprompted, and stays.
//
// `Entry.record` notes which kind it is, and `asks_about_water` goes by that. These are the proofs.
import ./entry { Answer, is_high }
import ./ring { Probe }
import ./round { Round, with_answer }
import ./stretch { Statuses, find_stretches, is_reached }

pub spec fn is_high_or_reached(round: Round, probe: Probe) -> Bool {
  is_high(round.typed[probe]) or is_reached(probe, round.report().stretches)
}

// She says Dry, and then gives any other answers, there or anywhere. If it was a follow-up, it's in
// the report just while its probe is high or reached. Otherwise it only needs a reading.
pub proof fn a_follow_up_dry_comes_and_goes_with_its_reason(
  round: Round,
  probe: Probe,
  later: [(Probe, Answer)],
) {
  spec dipped = with_answer(round, probe, :water(:dry))
  spec after = with_answers(dipped, later)
  spec is_read = after.typed[probe].access == :sampled and after.typed[probe].methane is not none

  require every given in later { given.0 != probe or given.1.question != :water }

  claim (after.report().entries[probe].water == :dry)
    == (is_read and (is_high_or_reached(after, probe) or not is_high_or_reached(dipped, probe)))
}

spec fn with_answers(round: Round, answers: [(Probe, Answer)]) -> Round {
  claim every probe: Probe {
    if every given in answers { given.0 != probe or given.1.question != :water } {
      result.typed[probe].water == round.typed[probe].water
        and result.typed[probe].is_dry_unprompted == round.typed[probe].is_dry_unprompted
    }
  }

  (probe, answer) = answers.last() else return round
  with_answer(with_answers(round, answers[..answers.size - 1]), probe, answer)
}

// A search comes to a probe from a high reading, over other probes. So it makes no difference
// whether `Round.record` looks before an answer about water, or after it.
pub proof fn its_own_water_moves_no_search(before: Statuses, after: Statuses, probe: Probe) {
  require every other: Probe { other == probe or after[other] == before[other] }
  require (after[probe] == :high) == (before[probe] == :high)
  claim is_reached(probe, find_stretches(after)) == is_reached(probe, find_stretches(before))
}
