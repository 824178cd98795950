// The form: one probe at a time, one question at a time, and then where to go next.
import icons { Icon }
import ./call_alert { CallAlert }
import ./entry { Answer, Question, trigger }
import ./landfill { place }
import ./leaving
import ./question_card { QuestionCard }
import ./questions { answer_text, choice_text, status_text, topic }
import ./ring { Probe, all_probes, label, probe_count }
import ./route
import ./state

pub fn open_probe(probe: Probe) {
  state.go_to(probe)
  focus_next_step()
}

fn focus_next_step() {
  Window.focus("next-step")

  // The alert may be above the top of the screen. If there isn't room for both, her question wins.
  if state.is_call_due {
    Window.scroll_into_view("call-alert")
    Window.scroll_into_view("next-step")
  }
}

pub view FieldForm() {
  <div class="clipboard screen-only">
    <CallAlert due={state.due} on.reached={focus_next_step()}/>
    <section class="field-form" aria-label="Field form">
      <ProbeStrip/>
      <ProbeSheet key={state.at} probe={state.at}/>
    </section>
  </div>
}

view ProbeStrip() {
  <nav class="strip" aria-label="Probes" data-records-nothing="">
    for probe in 0..probe_count {
      status = state.report.status(probe)
      is_due = state.has_draft(probe)
        or (not route.is_finished(state.report, probe)
          and (status != :unread or state.report.is_reached(probe)))
      <button
        type="button"
        class="plain"
        class.due={is_due}
        data-status={status}
        aria-current={if probe == state.at { "step" }}
        aria-label="{label(probe)}: {status_text(status)}{if is_due { ", questions waiting" } else { "" }}"
        on.click={open_probe(probe)}
      >
        "{probe + 1}"
      </button>
    }
  </nav>
}

// The page's claims go by this to tell which probe the form shows.
fn heading(probe: Probe) -> Text { label(probe) }

view ProbeSheet(probe: Probe) {
  var changing: Question? = none

  // Her last press was I had to leave, and this question's number kept her here.
  var held_by: Question? = none

  live asked = Question.all.filter(question => route.is_on_form(state.report, probe, question))
  live open_question = if @changing is some(question) and @asked.has(question) {
    some(question)
  } else {
    state.question_being_typed(probe) else route.next_question(state.report, probe)
  }

  fn change(question: Question?) {
    @changing = question
    @held_by = none
    focus_next_step()
  }

  <h2>{heading(probe)} " " <small>{place(probe)}</small></h2>
  <ol class="steps">
    for question in @asked {
      given = state.report.entries[probe].answer(question)
      <li class.follow-up={question is (:repeat | :water | :building | :distance)}>
        if @open_question == question {
          <QuestionCard
            probe={probe}
            question={question}
            given={given}
            on.answer={
              state.record(probe, value)
              change(none)
            }
            on.keep={
              state.discard_draft(probe, question)
              change(none)
            }
          />
          if @held_by == question and state.question_holding_her(probe) == question {
            <p class="held" role="alert">"Record this number, or clear it, before you leave."</p>
          }
        } else if given is some(answer) {
          <button
            type="button"
            class="plain step answered"
            aria-label="Change {topic(question)}"
            aria-describedby="answer-{question.name}"
            data-records-nothing=""
            on.click={change(question)}
          >
            <span>{topic(question)}</span>
            <b id="answer-{question.name}">{answer_text(answer)}</b>
            <Icon name={icons.pencil}/>
          </button>
        } else {
          <div class="step waiting"><span>{topic(question)}</span><i>"to come"</i></div>
        }
      </li>
    }
  </ol>
  <Offers
    probe={probe}
    on.answer={
      state.record(probe, value)
      holding = if value == :had_to_leave { state.question_holding_her(probe) } else { none }
      change(holding)
      @held_by = holding
    }
  />
  if state.report.status(probe) == :flooded and not state.report.is_reached(probe) {
    <p class="still-flooded">
      "The flood stays in the report, since a flooded probe never counts as low."
    </p>
  }
  <SetAside answers={state.current_round.set_aside(probe, state.report)}/>
  if @open_question is none { <NextStop from={probe}/> }
}

// What she may say without being asked.
view Offers(probe: Probe, on.answer: Answer) {
  if leaving.can_leave(state.report, probe) {
    <p class="leaving">"{questions.prompt(:leaving)} {questions.hint(:leaving)}"</p>
    <button type="button" class="offer" on.click={on.answer(:had_to_leave)}>
      {choice_text(:had_to_leave)}
    </button>
  }
  if state.report.entries[probe].was_left {
    <p class="leaving">"You had to leave. {questions.hint(:leaving)}"</p>
    <button type="button" class="offer" on.click={on.answer(:carried_on)}>
      {choice_text(:carried_on)}
    </button>
  }
  if route.can_report_water(state.report, probe) {
    <div class="row">
      <button type="button" class="offer" on.click={on.answer(:water(:dry))}>"It's dry"</button>
      <button type="button" class="offer" on.click={on.answer(:water(:flooded))}>
        "It's flooded"
      </button>
    </div>
  }
}

view SetAside(answers: [Answer]) {
  if answers.is_empty() { return }

  <aside class="set-aside">
    <p>"Left out of the report, and kept in case you change back:"</p>
    <ul>
      for answer in answers key answer.question {
        <li>"{topic(answer.question)}: {answer_text(answer)}"</li>
      }
    </ul>
    for answer in answers key answer.question {
      // Only a skip sets a first reading aside.
      if answer is :methane(percent) and percent > trigger {
        <p class="caution" role="alert">
          <b>"A high reading of {percent}% is being left out."</b>
          " To keep it, change Access to “{choice_text(:access(:sampled))}”. If you can't finish here, then press “{choice_text(:had_to_leave)}”."
        </p>
      }
    }
    if answers.any(answer => answer is :repeat(percent) and percent > trigger) {
      <p class="caution">"That repeat was above the trigger, so be sure of your correction."</p>
    }
  </aside>
}

view NextStop(from: Probe) {
  stop = route.next_stop(state.report, from) else all_probes.first_where(state.has_draft)

  if stop is some(probe) {
    is_reached = state.report.is_reached(probe)
    <div class="next-stop" class.search={is_reached} data-records-nothing="">
      <p>{questions.directions(probe, state.report.status(probe), is_reached)}</p>
      <button type="button" id="next-step" class="primary" on.click={open_probe(probe)}>
        "Go to {label(probe)}" <Icon name={icons.arrow_right}/>
      </button>
    </div>
  } else {
    <div class="next-stop" id="next-step" tabindex="-1">
      if state.is_call_due {
        <p>"No probe has a question waiting, but a call to the duty officer is still due."</p>
      } else {
        <p>"The round is complete. No probe has a question waiting."</p>
      }
    </div>
  }
}
