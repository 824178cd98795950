// The page's state: the round that's being walked, which is saved in the browser at every answer.
import json { Json }
import storage
import ./entry { Answer, Question }
import ./ring { Probe }
import ./round { Round }

data Notebook { round: Round, at: Probe = 0 }
Notebook is Json

live store = storage.slot("probe-round", Notebook { round: Round() }, area: :unsent)

// Numbers that were typed and not yet recorded, so that a look at another probe doesn't lose them.
pub var drafts = Map<(Probe, Question), Text>()

pub live current_round = @store.value.round
pub live report = @current_round.report()

// The probe that the form is showing.
pub live at = @store.value.at

pub fn go_to(probe: Probe) { @store.change(it => it.at = probe) }

pub fn draft(probe: Probe, question: Question, text: Str) { @drafts[(probe, question)] = text }

pub fn discard_draft(probe: Probe, question: Question) {
  _ = @drafts.swap_remove((probe, question))
}

pub fn record(probe: Probe, answer: Answer) {
  discard_draft(probe, answer.question)
  @store.change(it => it.round.record(probe, answer))
}
