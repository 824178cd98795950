// The one question that the form is asking.
import ./entry { Answer, Question }
import ./questions
import ./ring { Probe }
import ./state

pub view QuestionCard(
  probe: Probe,
  question: Question,
  given: Answer?,
  on.answer: Answer,
  on.keep,
) {
  choices = questions.choices_after(question, given)

  // The focus goes to the group and not to a choice, so that a stray Enter can't answer "Dry".
  <div
    class="question"
    role="group"
    aria-labelledby="prompt"
    tabindex="-1"
    id={if not choices.is_empty() { "next-step" }}
    on.keydown.escape={if given is not none { on.keep() }}
  >
    <h3 id="prompt">{questions.prompt(question)}</h3>
    <p class="hint">{questions.hint(question)}</p>
    if choices.is_empty() {
      <NumberField probe={probe} question={question} given={given} on.answer={on.answer(value)}/>
    } else {
      <div class="choices">
        for i, choice in choices key i {
          <button type="button" aria-pressed={given == choice} on.click={on.answer(choice)}>
            {questions.choice_text(choice)}
          </button>
        }
      </div>
    }
    if given is some(answer) {
      <button type="button" class="link" on.click={on.keep()}>
        "Keep “{questions.answer_text(answer)}”"
      </button>
    }
  </div>
}

view NumberField(probe: Probe, question: Question, given: Answer?, on.answer: Answer) {
  var is_invalid = false
  live text = state.draft(probe, question) else questions.field_text(given)

  fn submit() {
    if questions.parse_answer(question, @text) is some(answer) {
      on.answer(answer)
    } else {
      @is_invalid = true
      Window.focus("next-step")
    }
  }

  <form class="reading" on.submit={submit()}>
    <span class="meter">
      <input
        id="next-step"
        aria-label={questions.topic(question)}
        aria-describedby="prompt"
        aria-invalid={@is_invalid}
        inputmode="decimal"
        autocomplete="off"
        value={@text}
        on.input={
          state.set_draft(probe, question, value)
          @is_invalid = false
        }
      />
      <span>{questions.unit(question)}</span>
    </span>
    <button class="primary">"Record"</button>
  </form>
  if @is_invalid {
    <p class="complaint" role="alert">{questions.complaint(question)}</p>
  }
}
