// All that's saved of a round, and the steps that change it. state.stet keeps one in the browser.
import json { Json }
import time
import ./calls { Call }
import ./entry { Answer, Question }
import ./ring { Probe }
import ./round { Report, Round, with_answer }
import ./route { a_number_stays_on_the_form, is_on_form, is_waiting }

pub type Notebook {
  pub readonly round: Round,
  pub readonly at: Probe = 0,
  pub readonly begun_on: time.Date? = none,
  // The days besides `begun_on` on which she recorded or corrected an answer.
  pub readonly other_days: List<time.Date> = [],
  // A draft is what she has typed in a number's field, and hasn't yet recorded or given up.
  pub readonly drafts: Map<(Probe, Question), Text> = Map(),
  // These are in the order recorded, whatever her clock said.
  pub readonly calls: List<Call> = [],
}

pub Notebook is Json

pub fn Notebook.new(round: Round, at: Probe = 0) -> Notebook { Notebook { round, at } }

pub fn Notebook.days(self) -> List<time.Date> {
  if @begun_on is some(day) { @other_days + [day] } else { @other_days }
}

// The first question on this probe's form that has a draft, which keeps it open. A blank draft
// counts, or a correction would close as she emptied its field. `report` is this round's.
pub fn Notebook.question_being_typed(self, report: Report, probe: Probe) -> Question? {
  Question.all.first_where(
    question => is_on_form(report, probe, question) and @drafts.has((probe, question))
  )
}

// The first question whose draft stops her from leaving this probe. Leaving takes the waiting
// questions off the form, which would hide a number in one. A blank draft has nothing to hide.
pub fn Notebook.question_holding_her(self, probe: Probe) -> Question? {
  report = @round.report()
  Question.all.first_where(
    question => is_waiting(report, probe, question)
      and @drafts.get((probe, question)) is some(text)
      and not text.is_blank()
  )
}

// All that she has recorded, which is what a new round would cost her.
pub data Recorded { round: Round, calls: List<Call> }

// All that can happen to a notebook, short of erasing it.
pub type Step =
  | go_to(Probe)
  | draft(probe: Probe, question: Question, text: Text?)
  | record(probe: Probe, answer: Answer, today: time.Date)
  | call(call: Call, today: time.Date)
  | take_back(seen: List<Call>, today: time.Date)

// She can't leave while a waiting question's field has anything in it.
spec fn is_held_from_leaving(notebook: Notebook, step: Step) -> Bool {
  step is :record(probe, :had_to_leave, _) and any question: Question {
    is_waiting(notebook.round.report(), probe, question)
      and notebook.drafts.get((probe, question)) is some(text)
      and not text.is_blank()
  }
}

// The day that a step adds to the report's dates, if it counts as an answer.
spec fn day_of(notebook: Notebook, step: Step) -> time.Date? {
  match step {
    _ if is_held_from_leaving(notebook, step) => none
    :record(_, _, today) | :call(_, today) => today
    :take_back(seen, today) if seen == notebook.calls and not seen.is_empty() => today
    else => none
  }
}

// This leaves out the drafts, the other days and the calls, which have claims of their own.
spec fn after_step(notebook: Notebook, step: Step) -> Notebook {
  match step {
    _ if is_held_from_leaving(notebook, step) => notebook
    :go_to(probe) => Notebook { ..notebook, at: probe }
    :draft(_, _, _) => notebook
    :record(probe, answer, today) => Notebook {
      ..notebook,
      round: with_answer(notebook.round, probe, answer),
      begun_on: notebook.begun_on else today,
    }
    :call(_, _) | :take_back(_, _) => Notebook {
      ..notebook,
      begun_on: notebook.begun_on else day_of(notebook, step),
    }
  }
}

// A draft lasts until its own question is typed in, given up or answered.
spec fn draft_after_step(notebook: Notebook, step: Step, key: (Probe, Question)) -> Text? {
  match step {
    _ if is_held_from_leaving(notebook, step) => notebook.drafts.get(key)
    :draft(probe, question, text) if key == (probe, question) => text
    :record(probe, answer, _) if key == (probe, answer.question) => none
    else => notebook.drafts.get(key)
  }
}

spec fn shows_number(notebook: Notebook, probe: Probe, question: Question) -> Bool {
  question is (:methane | :repeat | :distance)
    and is_on_form(notebook.round.report(), probe, question)
    and notebook.drafts.get((probe, question)) is some(text)
    and not text.is_blank()
}

// Whether the step is about this number, or corrects an answer that its question may hang on.
spec fn bears_on(step: Step, probe: Probe, question: Question) -> Bool {
  match step {
    :draft(at, about, _) => at == probe and about == question
    :record(at, answer, _) => at == probe
      and (answer.question == question or answer.question is (:access | :methane | :building))
    else => false
  }
}

pub fn Notebook.apply(edit self, step: Step) {
  claim self == Notebook {
    ..after_step(old self, step),
    drafts: @drafts,
    other_days: @other_days,
    calls: @calls,
  }

  claim every key: (Probe, Question) { @drafts.get(key) == draft_after_step(old self, step, key) }

  // Nothing else takes a number that she has typed off the form.
  claim every key: (Probe, Question) {
    if shows_number(old self, key.0, key.1) and not bears_on(step, key.0, key.1) {
      shows_number(self, key.0, key.1)
    }
  }

  // A call never changes once it's recorded, and goes only if she saw it as the last one.
  claim match step {
    :call(call, _) => @calls == old @calls + [call]
    :take_back(seen, _) if seen == old @calls and not seen.is_empty() =>
      @calls == seen[..seen.size - 1]
    else => @calls == old @calls
  }

  // The stretches, the verdicts and the headline are all made from the report alone.
  claim if step is (:call(_, _) | :take_back(_, _)) {
    @round == old @round and @round.report() == (old @round).report()
  }

  // Every answer adds its day, nothing else adds one, and none is ever lost.
  claim every day: time.Date {
    @days().has(day) == ((old self).days().has(day) or day_of(old self, step) == day)
  }

  match step {
    :go_to(probe) => @at = probe
    :draft(probe, question, some(text)) => @drafts[(probe, question)] = text
    :draft(probe, question, none) => _ = @drafts.swap_remove((probe, question))
    :record(probe, :had_to_leave, _) if @question_holding_her(probe) is not none => {}
    :record(probe, answer, today) => {
      prove every key: (Probe, Question) {
        if shows_number(self, key.0, key.1) and not bears_on(step, key.0, key.1) {
          is_on_form(with_answer(@round, probe, answer).report(), key.0, key.1)
        }
      } by {
        a_number_stays_on_the_form(@round, probe, answer, key.0, key.1)
      }

      _ = @drafts.swap_remove((probe, answer.question))
      @round.record(probe, answer)
      @add_day(today)
    }
    :call(call, today) => {
      @calls.push(call)
      @add_day(today)
    }
    :take_back(seen, today) => if @calls == seen and not seen.is_empty() {
      _ = @calls.pop()
      @add_day(today)
    }
  }
}

fn Notebook.add_day(edit self, today: time.Date) {
  if @begun_on is none { @begun_on = today }
  if not @days().has(today) { @other_days.push(today) }
}

// `seen` is her round as it was when she was asked. Returns false if it has changed since.
pub fn Notebook.erase_if_unchanged(edit self, seen: Recorded) -> Bool {
  claim result == (old @round == seen.round and old @calls == seen.calls)
  claim if result { self == Notebook { round: Round() } } else { identical(self, old self) }

  if @round != seen.round or @calls != seen.calls { return false }
  self = Notebook { round: Round() }
  true
}
