// The page's state: the round that's being walked, which is saved in the browser at every answer.
import json { Json }
import locale
import storage
import time
import ./entry { Answer, Question }
import ./example { example_probe, example_round }
import ./ring { Probe }
import ./round { Round }

data Notebook { round: Round, at: Probe = 0, begun_on: time.Date? = none }
Notebook is Json

live store = storage.slot("probe-round", Notebook { round: Round() }, area: :unsent)

// While the example is open, it stands in for her own round, and nothing is saved.
var example: Notebook? = none

// Numbers that were typed and not yet recorded, so that a look at another probe doesn't lose them.
// The Bool says whether one was typed in the example.
var drafts = Map<(Bool, Probe, Question), Text>()

live open_notebook = @example else @store.value

pub live is_example = @example is not none
pub live current_round = @open_notebook.round
pub live report = @current_round.report()

// This is none until the first answer.
pub live begun_on = @open_notebook.begun_on

// The probe that the form is showing.
pub live at = @open_notebook.at

pub live file_name = match @begun_on {
  _ if @is_example => "probe-round-example.csv"
  some(day) => "probe-round-{day}.csv"
  none => "probe-round.csv"
}

fn change(make_change: pure fn(edit Notebook)) {
  if edit @example is some(notebook) {
    make_change(edit notebook)
  } else {
    @store.change(make_change)
  }
}

pub fn go_to(probe: Probe) { change(it => it.at = probe) }

pub fn record(probe: Probe, answer: Answer) {
  today = locale.local_date(Clock.now())
  discard_draft(probe, answer.question)
  change(it => {
    it.round.record(probe, answer)
    if it.begun_on is none { it.begun_on = today }
  })
}

pub fn draft(probe: Probe, question: Question) -> Text? {
  @drafts.get((@is_example, probe, question))
}

pub fn set_draft(probe: Probe, question: Question, text: Str) {
  @drafts[(@is_example, probe, question)] = text
}

pub fn discard_draft(probe: Probe, question: Question) {
  _ = @drafts.swap_remove((@is_example, probe, question))
}

pub fn open_example() {
  @example = Notebook { round: example_round(), at: example_probe }
}

pub fn close_example() {
  @example = none
  @drafts.retain((key, _) => not key.0)
}

pub fn start_new_round() {
  @drafts.clear()
  @store.set(Notebook { round: Round() })
}
