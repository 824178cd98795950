// What a report amounts to, from an all-clear to bounded gas. This chooses the ordinary headline,
// which stands beneath the urgent one if there is one.
import ./entry { is_high, is_valid_low }
import ./round { Report, Round }

pub type Finding = not_started | quiet_so_far | quiet_with_gaps | all_clear | unbounded | bounded

pub fn finding(report: Report) -> Finding {
  if not report.stretches.is_empty() {
    return if report.stretches.all(stretch => report.is_bounded(stretch)) {
      :bounded
    } else {
      :unbounded
    }
  }

  if report.entries.all(entry => entry.status() == :unread) { return :not_started }
  if report.entries.any(entry => entry.status() == :unread) { return :quiet_so_far }
  if report.entries.any(entry => entry.status() is (:flooded | :skipped)) {
    return :quiet_with_gaps
  }

  :all_clear
}

pub proof fn bounded_exactly_when_every_end_is_closed(round: Round) {
  claim (finding(round.report()) == :bounded)
    == (round.typed.any(is_high) and every stretch in round.report().stretches {
      is_valid_low(round.typed[stretch.before()]) and is_valid_low(round.typed[stretch.after()])
    })

  // Without this, the proof takes a long search.
  only_a_high_reading_makes_a_stretch(round)
}

// This goes by all that was typed, so no correction can hide a flood behind an all-clear.
pub proof fn no_false_all_clear(round: Round) {
  claim (finding(round.report()) == :all_clear) == every entry in round.typed {
    entry.access == :sampled
      and entry.water != :flooded
      and entry.methane is some(percent)
      and percent <= 1.0
  }

  // Without this, the proof takes a long search.
  only_a_high_reading_makes_a_stretch(round)
}

proof fn only_a_high_reading_makes_a_stretch(round: Round) {
  claim round.report().stretches.is_empty() == not round.typed.any(is_high)
}
