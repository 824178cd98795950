// One round of the probes: all that was typed, and the report of what applies.
import json { Json }
import ./entry { Answer, Entry, Question, Status, is_high, is_valid_low }
import ./follow_up_dry { is_high_or_reached, its_own_water_moves_no_search }
import ./ring { Probe, all_probes, probe_count }
import ./stretch {
  Statuses, Stretch, any_reaches, are_apart, find_stretches, is_reached, is_stretch,
}

pub type Entries = [Entry; probe_count]

pub fn statuses_of(entries: Entries) -> Statuses {
  claim every probe: Probe { result[probe] == entries[probe].status() }

  var statuses = [Status.unread; probe_count]
  for probe, entry in entries { statuses[probe] = entry.status() }

  statuses
}

// An answer stays in `typed` until she changes that answer. What applies is worked out afresh each
// time, so changing one back brings back everything that hung on it.
pub type Round { pub readonly typed: Entries }
pub Round is Json

pub fn Round.new() -> Round {
  // Nothing is answered for her, so no probe starts out dry.
  claim every entry in result.typed {
    every question: Question { entry.answer(question) is none }
  }

  Round { typed: [Entry {}; probe_count] }
}

pub fn Round.record(edit self, probe: Probe, answer: Answer) {
  claim @typed[probe].answer(answer.question) == answer.kept()
  claim every other: Probe {
    every question: Question {
      (other == probe and question == answer.question)
        or @typed[other].answer(question) == (old @typed)[other].answer(question)
    }
  }

  // Whether a Dry is a follow-up is settled when she answers about that probe's water.
  claim every other: Probe {
    @typed[other].is_dry_unprompted
      == if other == probe and answer.question == :water {
        answer == :water(:dry) and not is_high_or_reached(self, probe)
      } else {
        (old @typed)[other].is_dry_unprompted
      }
  }

  spec before = statuses_of(@typed)
  @typed[probe].record(answer, any_reaches(find_stretches(statuses_of(@typed)), probe))
  proof if answer.question == :water {
    its_own_water_moves_no_search(before, statuses_of(@typed), probe)
  }
}

pub spec fn with_answer(round: Round, probe: Probe, answer: Answer) -> Round {
  var changed = round
  changed.record(probe, answer)
  changed
}

pub fn Round.report(self) -> Report {
  // The report has exactly the answers whose questions apply.
  claim every probe: Probe {
    every question: Question {
      result.entries[probe].answer(question)
        == if result.asks(probe, question) { @typed[probe].answer(question) } else { none }
    }
  }

  // A stretch is bounded exactly when valid low readings close both ends, and the report shows
  // them.
  claim every stretch in result.stretches {
    result.is_bounded(stretch)
      == (is_valid_low(@typed[stretch.before()]) and is_valid_low(@typed[stretch.after()]))
  }

  claim every stretch in result.stretches { is_stretch(stretch, statuses_of(@typed)) }
  claim result.stretches == find_stretches(statuses_of(@typed))

  claim every probe: Probe {
    result.entries[probe].is_dry_unprompted == @typed[probe].is_dry_unprompted
  }

  // Dropping a follow-up Dry takes away a low reading's water check. No other status changes.
  claim every probe: Probe {
    result.status(probe)
      == if is_valid_low(@typed[probe])
          and not (@typed[probe].is_dry_unprompted or is_reached(probe, result.stretches)) {
            Status.unchecked
          } else {
            @typed[probe].status()
          }
  }

  // No high reading goes missing.
  claim every probe: Probe {
    if is_high(@typed[probe]) {
      is_high(result.entries[probe]) and result.stretches.any(stretch => stretch.has(probe))
    }
  }

  stretches = find_stretches(statuses_of(@typed))
  var entries = [Entry {}; probe_count]
  for probe, typed in @typed {
    invariant every done in 0..probe {
      entries[done] == @typed[done].applicable(any_reaches(stretches, done))
    }

    entries[probe] = typed.applicable(any_reaches(stretches, probe))
  }

  prove every stretch in stretches { is_stretch(stretch, statuses_of(entries)) } by {
    dropping_answers_keeps_a_stretch(stretch, statuses_of(@typed), statuses_of(entries))
  }

  Report { entries, stretches }
}

proof fn dropping_answers_keeps_a_stretch(stretch: Stretch, typed: Statuses, shown: Statuses) {
  require is_stretch(stretch, typed)
  require every probe: Probe {
    shown[probe] == typed[probe] or (typed[probe] == :sound_low and shown[probe] == :unchecked)
  }

  claim is_stretch(stretch, shown)
}

// What was typed at a probe and has since been dropped from the report.
pub fn Round.set_aside(self, probe: Probe, report: Report) -> List<Answer> {
  claim every answer in result {
    @typed[probe].answer(answer.question) == answer and not report.asks(probe, answer.question)
  }

  claim every question: Question {
    if @typed[probe].answer(question) is some(answer) {
      report.asks(probe, question) or result.has(answer)
    }
  }

  Question.all
    .filter(question => not report.asks(probe, question))
    .filter_map(question => @typed[probe].answer(question))
}

// The headline, the drawings and the table are all made from a Report, so none of them can show an
// answer that no longer applies.
pub type Report { pub readonly entries: Entries, pub readonly stretches: List<Stretch> }
  // Its stretches are those of its own entries, so whatever is made from it can rely on that.
  claim every stretch in @stretches { is_stretch(stretch, statuses_of(@entries)) }
  claim are_apart(@stretches)
  claim every probe: Probe {
    if is_high(@entries[probe]) { @stretches.any(stretch => stretch.has(probe)) }
  }
  claim every entry in @entries { entry.repeat is none or is_high(entry) }
  claim every entry in @entries { not entry.was_left or is_high(entry) }
  claim every entry in @entries { entry.obstacle is none or entry.access == :skipped }
  claim every probe: Probe {
    if is_valid_low(@entries[probe]) {
      @entries[probe].is_dry_unprompted or is_reached(probe, @stretches)
    }
  }

pub fn Report.status(self, probe: Probe) -> Status { @entries[probe].status() }

pub fn Report.probes_with(self, status: Status) -> List<Probe> {
  all_probes.filter(probe => @status(probe) == status)
}

// Whether the search outward from some high reading has reached this probe.
pub fn Report.is_reached(self, probe: Probe) -> Bool { any_reaches(@stretches, probe) }

pub fn Report.asks(self, probe: Probe, question: Question) -> Bool {
  @entries[probe].asks(question, @is_reached(probe))
}

pub spec fn Report.closes_both_ends(self, stretch: Stretch) -> Bool {
  is_valid_low(@entries[stretch.before()]) and is_valid_low(@entries[stretch.after()])
}

pub fn Report.is_bounded(self, stretch: Stretch) -> Bool {
  claim result == @closes_both_ends(stretch)

  stretch.is_bounded(statuses_of(@entries))
}
