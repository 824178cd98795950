// The page's state: the round that's being walked, which is saved in the browser at every answer.
import json { Json }
import storage
import time
import ./calls { Call, Outcome, unreported }
import ./days { date_range, read_local_time, read_today }
import ./entry { Answer, Question }
import ./example { example_probe, example_round }
import ./ring { Probe }
import ./round { Round, with_answer }
import ./route { a_number_stays_on_the_form, is_on_form, is_waiting }
import ./urgency { Hazard }

data Notebook {
  round: Round,
  at: Probe = 0,
  begun_on: time.Date? = none,
  // The days besides `begun_on` on which she recorded or corrected an answer.
  other_days: List<time.Date> = [],
  // Numbers that were typed and not yet recorded.
  drafts: Map<(Probe, Question), Text> = Map(),
  // These are in the order recorded, whatever her clock said.
  calls: List<Call> = [],
}

Notebook is Json

fn Notebook.days(self) -> List<time.Date> {
  if @begun_on is some(day) { @other_days + [day] } else { @other_days }
}

// The first waiting question at this probe that has a number in its field.
fn Notebook.unrecorded_number(self, probe: Probe) -> Question? {
  shown = @round.report()
  Question.all.first_where(
    question => is_waiting(shown, probe, question)
      and @drafts.get((probe, question)) is some(text)
      and not text.is_blank()
  )
}

// All that she has recorded, which is what a new round would cost her.
pub data Recorded { round: Round, calls: List<Call> }

// All that can happen to a notebook, short of erasing it.
pub type Step =
  | go_to(Probe)
  | draft(probe: Probe, question: Question, text: Text?)
  | record(probe: Probe, answer: Answer, today: time.Date)
  | call(call: Call, today: time.Date)
  | take_back(seen: List<Call>, today: time.Date)

// She can't leave while a waiting question's field has anything in it.
spec fn is_refused(notebook: Notebook, step: Step) -> Bool {
  step is :record(probe, :had_to_leave, _) and any question: Question {
    is_waiting(notebook.round.report(), probe, question)
      and notebook.drafts.get((probe, question)) is some(text)
      and not text.is_blank()
  }
}

// The day that a step adds to the report's dates, if it counts as an answer.
spec fn day_of(notebook: Notebook, step: Step) -> time.Date? {
  match step {
    _ if is_refused(notebook, step) => none
    :record(_, _, today) | :call(_, today) => today
    :take_back(seen, today) if seen == notebook.calls and not seen.is_empty() => today
    else => none
  }
}

// This leaves out the drafts, the other days and the calls, which have claims of their own.
spec fn after_step(notebook: Notebook, step: Step) -> Notebook {
  match step {
    _ if is_refused(notebook, step) => notebook
    :go_to(probe) => Notebook { ..notebook, at: probe }
    :draft(_, _, _) => notebook
    :record(probe, answer, today) => Notebook {
      ..notebook,
      round: with_answer(notebook.round, probe, answer),
      begun_on: notebook.begun_on else today,
    }
    :call(_, _) | :take_back(_, _) => Notebook {
      ..notebook,
      begun_on: notebook.begun_on else day_of(notebook, step),
    }
  }
}

// A draft lasts until its own question is typed in, given up or answered.
spec fn draft_after_step(notebook: Notebook, step: Step, key: (Probe, Question)) -> Text? {
  match step {
    _ if is_refused(notebook, step) => notebook.drafts.get(key)
    :draft(probe, question, text) if key == (probe, question) => text
    :record(probe, answer, _) if key == (probe, answer.question) => none
    else => notebook.drafts.get(key)
  }
}

spec fn shows_number(notebook: Notebook, probe: Probe, question: Question) -> Bool {
  question is (:methane | :repeat | :distance)
    and is_on_form(notebook.round.report(), probe, question)
    and notebook.drafts.get((probe, question)) is some(text)
    and not text.is_blank()
}

// Whether the step is about this number, or corrects an answer that its question may hang on.
spec fn bears_on(step: Step, probe: Probe, question: Question) -> Bool {
  match step {
    :draft(at, about, _) => at == probe and about == question
    :record(at, answer, _) => at == probe
      and (answer.question == question or answer.question is (:access | :methane | :building))
    else => false
  }
}

fn Notebook.apply(edit self, step: Step) {
  claim self == Notebook {
    ..after_step(old self, step),
    drafts: @drafts,
    other_days: @other_days,
    calls: @calls,
  }

  claim every key: (Probe, Question) { @drafts.get(key) == draft_after_step(old self, step, key) }

  // Nothing else takes a number that she has typed off the form.
  claim every key: (Probe, Question) {
    if shows_number(old self, key.0, key.1) and not bears_on(step, key.0, key.1) {
      shows_number(self, key.0, key.1)
    }
  }

  // A call never changes once it's recorded, and goes only if she saw it as the last one.
  claim match step {
    :call(call, _) => @calls == old @calls + [call]
    :take_back(seen, _) if seen == old @calls and not seen.is_empty() =>
      @calls == seen[..seen.size - 1]
    else => @calls == old @calls
  }

  // The stretches, the verdicts and the headline are all made from the report alone.
  claim if step is (:call(_, _) | :take_back(_, _)) {
    @round == old @round and @round.report() == (old @round).report()
  }

  // Every answer adds its day, nothing else adds one, and none is ever lost.
  claim every day: time.Date {
    @days().has(day) == ((old self).days().has(day) or day_of(old self, step) == day)
  }

  match step {
    :go_to(probe) => @at = probe
    :draft(probe, question, some(text)) => @drafts[(probe, question)] = text
    :draft(probe, question, none) => _ = @drafts.swap_remove((probe, question))
    :record(probe, :had_to_leave, _) if @unrecorded_number(probe) is not none => {}
    :record(probe, answer, today) => {
      prove every key: (Probe, Question) {
        if shows_number(self, key.0, key.1) and not bears_on(step, key.0, key.1) {
          is_on_form(with_answer(@round, probe, answer).report(), key.0, key.1)
        }
      } by {
        a_number_stays_on_the_form(@round, probe, answer, key.0, key.1)
      }

      _ = @drafts.swap_remove((probe, answer.question))
      @round.record(probe, answer)
      @add_day(today)
    }
    :call(call, today) => {
      @calls.push(call)
      @add_day(today)
    }
    :take_back(seen, today) => if @calls == seen and not seen.is_empty() {
      _ = @calls.pop()
      @add_day(today)
    }
  }
}

fn Notebook.add_day(edit self, today: time.Date) {
  if @begun_on is none { @begun_on = today }
  if not @days().has(today) { @other_days.push(today) }
}

// `seen` is her round as it was when she was asked. Returns false if it has changed since.
fn Notebook.erase_if_unchanged(edit self, seen: Recorded) -> Bool {
  claim result == (old @round == seen.round and old @calls == seen.calls)
  claim if result { self == Notebook { round: Round() } } else { identical(self, old self) }

  if @round != seen.round or @calls != seen.calls { return false }
  self = Notebook { round: Round() }
  true
}

live store = storage.slot("probe-round", Notebook { round: Round() }, area: :unsent)

// While the example is open, it stands in for her own round, and nothing is saved.
var example: Notebook? = none

// Her last yes to a new round erased nothing. This lasts until her next answer.
pub var was_erase_refused = false

live open_notebook = @example else @store.value

pub live is_example = @example is not none
pub live current_round = @open_notebook.round
pub live report = @current_round.report()
pub live current_calls = @open_notebook.calls
pub live recorded = Recorded { round: @current_round, calls: @current_calls }

// What she has yet to tell the duty officer.
pub live due = unreported(@report, @current_calls)
pub live is_call_due = not @due.is_empty()

// While either of these is true, her round as the page has it isn't what's saved.
pub live is_unsaved = @store.has_failed
pub live is_unreadable = @store.is_unreadable

// Her round has no date until its first answer, and the example never has one.
pub live begun_on = if @is_example { none } else { @store.value.begun_on }
pub live dates: List<time.Date> = if @is_example { [] } else { date_range(@store.value.days()) }

// The probe that the form is showing.
pub live at = @open_notebook.at

pub live file_name = match @dates {
  _ if @is_example => "probe-round-example.csv"
  [day] => "probe-round-{day}.csv"
  [earliest, latest] => "probe-round-{earliest}-to-{latest}.csv"
  else => "probe-round.csv"
}

fn change(step: Step) {
  if edit @example is some(notebook) { notebook.apply(step) } else { save(step) }
}

fn save(step: Step) {
  // The worked example never writes to her round.
  proved require @example is none

  @store.change(it => it.apply(step))
}

pub fn go_to(probe: Probe) { change(:go_to(probe)) }

pub fn record(probe: Probe, answer: Answer) {
  @was_erase_refused = false
  change(:record(probe, answer, read_today()))
}

pub fn record_call(outcome: Outcome, about: [Hazard]) {
  @was_erase_refused = false
  now = read_local_time()
  made_at = if @is_example { none } else { some(now) }
  change(:call(Call { outcome, about, made_at }, now.day))
}

// `seen` is the list that she was looking at, which another tab may since have changed.
pub fn take_back_call(seen: [Call]) {
  @was_erase_refused = false
  change(:take_back(seen, read_today()))
}

pub fn draft(probe: Probe, question: Question) -> Text? {
  @open_notebook.drafts.get((probe, question))
}

// The first question on this probe's form that has a draft.
pub fn drafted_question(probe: Probe) -> Question? {
  Question.all.first_where(
    question => is_on_form(@report, probe, question) and draft(probe, question) is not none
  )
}

pub fn has_draft(probe: Probe) -> Bool { drafted_question(probe) is not none }

pub fn unrecorded_number(probe: Probe) -> Question? { @open_notebook.unrecorded_number(probe) }

pub fn set_draft(probe: Probe, question: Question, text: Str) {
  change(:draft(probe, question, Text(text)))
}

pub fn discard_draft(probe: Probe, question: Question) { change(:draft(probe, question, none)) }

pub fn open_example() {
  @example = Notebook { round: example_round(), at: example_probe }
}

pub fn close_example() { @example = none }

pub fn start_new_round(seen: Recorded) {
  if @example is none { erase(seen) }
}

fn erase(seen: Recorded) {
  proved require @example is none

  // `change` goes by what's saved now, even if this tab hasn't heard of it yet.
  @was_erase_refused = not @store.change(it => it.erase_if_unchanged(seen))
}
