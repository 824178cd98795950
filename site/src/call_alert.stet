// Tells her to phone the duty officer, for as long as a call is due.
import icons { Icon }
import ./state
import ./urgency { Hazard, hazard_text }

// `due` is a parameter, so that a press records what was last drawn.
pub view CallAlert(due: [Hazard], on.reached) {
  if due.is_empty() { return }

  <div class="call-alert" id="call-alert" role="alert">
    <p class="order"><Icon name={icons.phone}/>"Phone the duty officer now"</p>
    <ul>
      for hazard in due key hazard.probe { <li>{hazard_text(hazard)}</li> }
    </ul>
    <div class="outcomes">
      <button
        type="button"
        on.click={
          state.record_call(:reached, due)
          on.reached()
        }
      >
        "I reached them"
      </button>
      <button type="button" on.click={state.record_call(:no_answer, due)}>"No answer"</button>
    </div>
    if state.current_calls.last() is some(call) and call.outcome == :no_answer {
      <p class="unanswered">
        "Nobody answered{call.made_at.map(it => " at {it.text()}") else ""}."
      </p>
    }
  </div>
}
