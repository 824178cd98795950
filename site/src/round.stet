// One round of the probes: all that was typed, and the report of what applies.
import json { Json }
import ./entry { Answer, Entry, Question, Status }
import ./ring { Probe, probe_count }
import ./stretch {
  Statuses, Stretch, any_reaches, are_apart, find_stretches, is_reached, is_stretch,
}

pub type Entries = [Entry; probe_count]

// An answer stays in `typed` until she changes that answer. What applies is worked out afresh each
// time, so changing one back brings back everything that hung on it.
pub type Round { pub readonly typed: Entries }
pub Round is Json

pub fn Round.new() -> Round {
  // Nothing is answered for her, so no probe starts out dry.
  claim every entry in result.typed {
    every question: Question { entry.answer(question) is none }
  }

  Round { typed: [Entry {}; probe_count] }
}

pub fn Round.record(edit self, probe: Probe, answer: Answer) {
  claim @typed[probe].answer(answer.question) == answer.kept()
  claim every other: Probe {
    every question: Question {
      (other == probe and question == answer.question)
        or @typed[other].answer(question) == (old @typed)[other].answer(question)
    }
  }

  // Whether a Dry is a follow-up is settled when she answers about that probe's water.
  claim every other: Probe {
    @typed[other].is_dry_unprompted
      == if other == probe and answer.question == :water {
        answer == :water(:dry) and not is_high_or_reached(self, probe)
      } else {
        (old @typed)[other].is_dry_unprompted
      }
  }

  spec before = statuses_of(@typed)
  @typed[probe].record(answer, any_reaches(find_stretches(statuses_of(@typed)), probe))
  proof if answer.question == :water {
    its_own_water_moves_no_search(before, statuses_of(@typed), probe)
  }
}

// A search comes to a probe from a high reading, over other probes. So it makes no difference
// whether `Round.record` looks before an answer about water, or after it.
proof fn its_own_water_moves_no_search(before: Statuses, after: Statuses, probe: Probe) {
  require every other: Probe { other == probe or after[other] == before[other] }
  require (after[probe] == :high) == (before[probe] == :high)
  claim is_reached(probe, find_stretches(after)) == is_reached(probe, find_stretches(before))
}

pub proof fn changing_back_restores_the_round(
  round: Round,
  probe: Probe,
  first: Answer,
  second: Answer,
) {
  spec back = with_answer(with_answer(round, probe, second), probe, first)

  require round.typed[probe].answer(second.question) == first

  claim if first.question != :water { back == round }

  // Answering about water settles afresh whether a Dry is a follow-up, and nothing else differs.
  claim every other: Probe {
    back.typed[other]
      == Entry { ..round.typed[other], is_dry_unprompted: back.typed[other].is_dry_unprompted }
  }
}

// If the answer that she changes back to was in the report, every answer there is as it was.
pub proof fn changing_back_restores_the_report(
  round: Round,
  probe: Probe,
  first: Answer,
  second: Answer,
  other: Probe,
  question: Question,
) {
  spec back = with_answer(with_answer(round, probe, second), probe, first)

  require round.report().entries[probe].answer(second.question) == first

  claim back.report().entries[other].answer(question)
    == round.report().entries[other].answer(question)

  asks_and_reports_what_applies(round, probe, second.question)
  changing_back_restores_the_round(round, probe, first, second)
  if first.question == :water {
    prove statuses_of(back.typed) == statuses_of(round.typed)
    prove back.report().stretches == round.report().stretches
    asks_and_reports_what_applies(round, other, question)
    asks_and_reports_what_applies(back, other, question)
  }
}

pub spec fn with_answer(round: Round, probe: Probe, answer: Answer) -> Round {
  var changed = round
  changed.record(probe, answer)
  changed
}

fn statuses_of(entries: Entries) -> Statuses {
  claim every probe: Probe { result[probe] == entries[probe].status() }

  var statuses = [Status.unread; probe_count]
  for probe, entry in entries { statuses[probe] = entry.status() }

  statuses
}

// The headline, the drawings and the table are all made from a Report, so none of them can show an
// answer that no longer applies.
pub type Report { pub readonly entries: Entries, pub readonly stretches: List<Stretch> }
  // Its stretches are those of its own entries, so whatever is made from it can rely on that.
  claim every stretch in @stretches { is_stretch(stretch, statuses_of(@entries)) }
  claim are_apart(@stretches)
  claim every probe: Probe {
    if is_high(@entries[probe]) { @stretches.any(stretch => stretch.has(probe)) }
  }
  claim every entry in @entries { entry.repeat is none or is_high(entry) }
  claim every entry in @entries { not entry.was_left or is_high(entry) }
  claim every entry in @entries { entry.obstacle is none or entry.access == :skipped }
  claim every probe: Probe {
    if is_valid_low(@entries[probe]) {
      @entries[probe].is_dry_unprompted or is_reached(probe, @stretches)
    }
  }

// These say again what the brief means, without any of the code that decides it.
pub spec fn is_valid_low(entry: Entry) -> Bool {
  entry.access == :sampled
    and entry.water == :dry
    and entry.methane is some(percent)
    and percent <= 1.0
}

pub spec fn is_high(entry: Entry) -> Bool {
  entry.access == :sampled and entry.methane is some(percent) and percent > 1.0
}

spec fn applies(question: Question, typed: Entry, was_reached: Bool) -> Bool {
  match question {
    :access => true
    :obstacle => typed.access == :skipped
    :methane | :ground => typed.access == :sampled
    :repeat | :building => is_high(typed)
    :distance => is_high(typed) and typed.building is some(:home | :school | :workplace)
    :water => typed.access == :sampled
      and typed.methane is not none
      and (is_high(typed)
        or was_reached
        or typed.water == :flooded
        or (typed.water == :dry and typed.is_dry_unprompted))
    :leaving => is_high(typed)
      and not (typed.repeat is not none
        and typed.water is not none
        and typed.ground is not none
        and typed.building is some(building)
        and (building == :nothing or typed.distance is not none))
  }
}

pub fn Round.report(self) -> Report {
  // The report has exactly the answers whose questions apply.
  claim every probe: Probe {
    every question: Question {
      result.entries[probe].answer(question)
        == if result.asks(probe, question) { @typed[probe].answer(question) } else { none }
    }
  }

  // A stretch is bounded exactly when valid low readings close both ends, and the report shows
  // them.
  claim every stretch in result.stretches {
    result.is_bounded(stretch)
      == (is_valid_low(@typed[stretch.before()]) and is_valid_low(@typed[stretch.after()]))
  }

  claim every stretch in result.stretches { is_stretch(stretch, statuses_of(@typed)) }
  claim result.stretches == find_stretches(statuses_of(@typed))

  claim every probe: Probe {
    result.entries[probe].is_dry_unprompted == @typed[probe].is_dry_unprompted
  }

  // Dropping a follow-up Dry takes away a low reading's water check. No other status changes.
  claim every probe: Probe {
    result.status(probe)
      == if is_valid_low(@typed[probe])
          and not (@typed[probe].is_dry_unprompted or is_reached(probe, result.stretches)) {
            Status.unchecked
          } else {
            @typed[probe].status()
          }
  }

  // No high reading goes missing.
  claim every probe: Probe {
    if is_high(@typed[probe]) {
      is_high(result.entries[probe]) and result.stretches.any(stretch => stretch.has(probe))
    }
  }

  stretches = find_stretches(statuses_of(@typed))
  var entries = [Entry {}; probe_count]
  for probe, typed in @typed {
    invariant every done in 0..probe {
      entries[done] == @typed[done].applicable(any_reaches(stretches, done))
    }

    entries[probe] = typed.applicable(any_reaches(stretches, probe))
  }

  prove every stretch in stretches { is_stretch(stretch, statuses_of(entries)) } by {
    dropping_answers_keeps_a_stretch(stretch, statuses_of(@typed), statuses_of(entries))
  }

  Report { entries, stretches }
}

proof fn dropping_answers_keeps_a_stretch(stretch: Stretch, typed: Statuses, shown: Statuses) {
  require is_stretch(stretch, typed)
  require every probe: Probe {
    shown[probe] == typed[probe] or (typed[probe] == :sound_low and shown[probe] == :unchecked)
  }

  claim is_stretch(stretch, shown)
}

// The form asks just the questions that apply, and the report has just their answers.
pub proof fn asks_and_reports_what_applies(round: Round, probe: Probe, question: Question) {
  spec (report, typed) = (round.report(), round.typed[probe])
  spec is_asked = applies(question, typed, is_reached(probe, report.stretches))

  claim report.asks(probe, question) == is_asked
  claim report.entries[probe].answer(question)
    == if is_asked { typed.answer(question) } else { none }
}

// This says which follow-ups may be in a report, without going by the code that asks them.
pub proof fn no_stale_follow_ups(round: Round, probe: Probe) {
  spec report = round.report()
  spec (typed, shown) = (round.typed[probe], report.entries[probe])

  claim if is_high(typed) {
    shown.repeat == typed.repeat and shown.water == typed.water and shown.building == typed.building
  } else {
    shown.repeat is none
      and shown.building is none
      and shown.distance is none
      and not shown.was_left
  }

  claim if shown.building == :nothing { shown.distance is none }
  claim if shown.water == :dry {
    typed.is_dry_unprompted or is_reached(probe, report.stretches)
  }

  claim if typed.access == :skipped {
    shown.methane is none and shown.water is none and shown.ground is none
  } else {
    shown.obstacle is none
  }
}

spec fn with_answers(round: Round, answers: [(Probe, Answer)]) -> Round {
  claim every probe: Probe {
    if every given in answers { given.0 != probe or given.1.question != :water } {
      result.typed[probe].water == round.typed[probe].water
        and result.typed[probe].is_dry_unprompted == round.typed[probe].is_dry_unprompted
    }
  }

  (probe, answer) = answers.last() else return round
  with_answer(with_answers(round, answers[..answers.size - 1]), probe, answer)
}

spec fn is_high_or_reached(round: Round, probe: Probe) -> Bool {
  is_high(round.typed[probe]) or is_reached(probe, round.report().stretches)
}

// She says Dry, and then gives any other answers, there or anywhere. If it was a follow-up, it's in
// the report just while its probe is high or reached. Otherwise it only needs a reading.
pub proof fn a_follow_up_dry_comes_and_goes_with_its_reason(
  round: Round,
  probe: Probe,
  later: [(Probe, Answer)],
) {
  spec dipped = with_answer(round, probe, :water(:dry))
  spec after = with_answers(dipped, later)
  spec is_read = after.typed[probe].access == :sampled and after.typed[probe].methane is not none

  require every given in later { given.0 != probe or given.1.question != :water }

  claim (after.report().entries[probe].water == :dry)
    == (is_read and (is_high_or_reached(after, probe) or not is_high_or_reached(dipped, probe)))
}

// Leaving a probe takes no answer out of the report, and changes no stretch.
pub proof fn leaving_changes_nothing_else(round: Round, probe: Probe) {
  spec (before, after) = (round.report(), with_answer(round, probe, :had_to_leave).report())

  claim after.stretches == before.stretches
  claim every other: Probe {
    every question: Question {
      question == :leaving
        or after.entries[other].answer(question) == before.entries[other].answer(question)
    }
  }

  prove statuses_of(with_answer(round, probe, :had_to_leave).typed) == statuses_of(round.typed)
}

pub fn Report.status(self, probe: Probe) -> Status { @entries[probe].status() }

// Whether the search outward from some high reading has reached this probe.
pub fn Report.is_reached(self, probe: Probe) -> Bool { any_reaches(@stretches, probe) }

pub fn Report.asks(self, probe: Probe, question: Question) -> Bool {
  @entries[probe].asks(question, @is_reached(probe))
}

pub spec fn Report.closes_both_ends(self, stretch: Stretch) -> Bool {
  is_valid_low(@entries[stretch.before()]) and is_valid_low(@entries[stretch.after()])
}

pub fn Report.is_bounded(self, stretch: Stretch) -> Bool {
  claim result == @closes_both_ends(stretch)

  stretch.is_bounded(statuses_of(@entries))
}

// What was typed at a probe and has since been dropped from the report.
pub fn Round.set_aside(self, probe: Probe, report: Report) -> List<Answer> {
  claim every answer in result {
    @typed[probe].answer(answer.question) == answer and not report.asks(probe, answer.question)
  }

  claim every question: Question {
    if @typed[probe].answer(question) is some(answer) {
      report.asks(probe, question) or result.has(answer)
    }
  }

  Question.all
    .filter(question => not report.asks(probe, question))
    .filter_map(question => @typed[probe].answer(question))
}
