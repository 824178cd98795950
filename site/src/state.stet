// The page's state: her notebook, which is saved in the browser at every step, or else the worked
// example. What a step does to a notebook is in notebook.stet.
import storage
import time
import ./calls { Call, Outcome, unreported }
import ./days { date_range, read_local_time, read_today }
import ./entry { Answer, Question }
import ./example { example_notebook }
import ./notebook { Notebook, Recorded, Step }
import ./ring { Probe }
import ./round { Round }
import ./urgency { Hazard }

live store = storage.slot("probe-round", Notebook(Round()), area: :unsent)

// While the example is open, it stands in for her own round, and nothing is saved.
var example: Notebook? = none

// Her last yes to a new round erased nothing. This lasts until she next records something.
pub var was_erase_refused = false

live open_notebook = @example else @store.value

pub live is_example = @example is not none
pub live current_round = @open_notebook.round
pub live report = @current_round.report()
pub live current_calls = @open_notebook.calls
pub live recorded = Recorded { round: @current_round, calls: @current_calls }

// What she has yet to tell the duty officer.
pub live due = unreported(@report, @current_calls)
pub live is_call_due = not @due.is_empty()

// While either of these is true, her round as the page has it isn't what's saved.
pub live is_unsaved = @store.has_failed
pub live is_unreadable = @store.is_unreadable

// Her round has no date until its first answer, and the example never has one.
pub live begun_on = if @is_example { none } else { @store.value.begun_on }
pub live dates: List<time.Date> = if @is_example { [] } else { date_range(@store.value.days()) }

// The probe that the form is showing.
pub live at = @open_notebook.at

fn change(step: Step) {
  if step is (:record(_, _, _) | :call(_, _) | :take_back(_, _)) { @was_erase_refused = false }
  if edit @example is some(notebook) { notebook.apply(step) } else { save(step) }
}

fn save(step: Step) {
  // The worked example never writes to her round.
  proved require @example is none

  @store.change(it => it.apply(step))
}

pub fn go_to(probe: Probe) { change(:go_to(probe)) }

pub fn record(probe: Probe, answer: Answer) { change(:record(probe, answer, read_today())) }

pub fn record_call(outcome: Outcome, about: [Hazard]) {
  now = read_local_time()
  made_at = if @is_example { none } else { some(now) }
  change(:call(Call { outcome, about, made_at }, now.day))
}

// `seen` is the list that she was looking at, which another tab may since have changed.
pub fn take_back_call(seen: [Call]) { change(:take_back(seen, read_today())) }

pub fn draft(probe: Probe, question: Question) -> Text? {
  @open_notebook.drafts.get((probe, question))
}

pub fn question_being_typed(probe: Probe) -> Question? {
  @open_notebook.question_being_typed(@report, probe)
}

pub fn has_draft(probe: Probe) -> Bool { question_being_typed(probe) is not none }

pub fn question_holding_her(probe: Probe) -> Question? {
  @open_notebook.question_holding_her(probe)
}

pub fn set_draft(probe: Probe, question: Question, text: Str) {
  change(:draft(probe, question, Text(text)))
}

pub fn discard_draft(probe: Probe, question: Question) { change(:draft(probe, question, none)) }

pub fn open_example() { @example = example_notebook() }

pub fn close_example() { @example = none }

pub fn start_new_round(seen: Recorded) {
  if @example is none { erase(seen) }
}

fn erase(seen: Recorded) {
  proved require @example is none

  // `change` goes by what's saved now, even if this tab hasn't heard of it yet.
  @was_erase_refused = not @store.change(it => it.erase_if_unchanged(seen))
}
