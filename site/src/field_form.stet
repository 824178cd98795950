// The form: one probe at a time, one question at a time, and then where to go next.
import icons { Icon }
import ./call_alert { CallAlert }
import ./entry { Answer, Question, trigger }
import ./landfill { place }
import ./leaving
import ./question_card { QuestionCard }
import ./questions { Offer, answer_text, choice_text, status_text, topic }
import ./ring { Probe, all_probes, label, probe_count }
import ./route
import ./state

pub fn open_probe(probe: Probe) {
  state.go_to(probe)
  focus_next_step()
}

fn focus_next_step() {
  Window.focus("next-step")

  // The alert may be above the top of the screen. If there isn't room for both, her question wins.
  if state.is_call_due {
    Window.scroll_into_view("call-alert")
    Window.scroll_into_view("next-step")
  }
}

pub view FieldForm() {
  <div class="clipboard screen-only">
    <CallAlert due={state.due} on.reached={focus_next_step()}/>
    <section class="field-form" aria-label="Field form">
      <ProbeStrip/>
      <ProbeSheet key={state.at} probe={state.at}/>
    </section>
  </div>
}

view ProbeStrip() {
  <nav class="strip" aria-label="Probes" data-records-nothing="">
    for probe in 0..probe_count {
      status = state.report.status(probe)
      has_question = state.has_draft(probe)
        or (not route.is_finished(state.report, probe)
          and (status != :unread or state.report.is_reached(probe)))
      <button
        type="button"
        class="plain"
        class.has-question={has_question}
        data-status={status}
        aria-current={if probe == state.at { "step" }}
        aria-label="{label(probe)}: {status_text(status)}{if has_question { ", questions waiting" } else { "" }}"
        on.click={open_probe(probe)}
      >
        "{probe + 1}"
      </button>
    }
  </nav>
}

// The page's claims go by this to tell which probe the form shows.
fn heading(probe: Probe) -> Text { label(probe) }

// A question that her last press opened. She asked to change its answer, or else she tried to leave
// and the number in its field held her.
data Opened { question: Question, is_holding_her: Bool = false }

view ProbeSheet(probe: Probe) {
  var opened: Opened? = none

  live asked = Question.all.filter(question => route.is_on_form(state.report, probe, question))

  // One question is open at a time. The one that her last press opened comes first. Then comes one
  // with a draft, so that she doesn't lose sight of it, and then the first that's waiting.
  live open_question = if @opened is some(it) and @asked.has(it.question) {
    some(it.question)
  } else {
    state.question_being_typed(probe) else route.next_question(state.report, probe)
  }

  // Where to say why she can't leave, until she clears the number.
  live held_by = if @opened is some(it)
      and it.is_holding_her
      and state.question_holding_her(probe) == it.question {
    some(it.question)
  } else {
    none
  }

  // Opens `next`, or else whichever question comes first in that order.
  fn go_on(next: Opened? = none) {
    @opened = next
    focus_next_step()
  }

  <h2>{heading(probe)} " " <small>{place(probe)}</small></h2>
  <ol class="steps">
    for question in @asked {
      given = state.report.entries[probe].answer(question)
      <li class.follow-up={question is (:repeat | :water | :building | :distance)}>
        if @open_question == question {
          <QuestionCard
            probe={probe}
            question={question}
            given={given}
            on.answer={
              state.record(probe, value)
              go_on()
            }
            on.keep={
              state.discard_draft(probe, question)
              go_on()
            }
          />
          if @held_by == question {
            <p class="held" role="alert">"Record this number, or clear it, before you leave."</p>
          }
        } else if given is some(answer) {
          <button
            type="button"
            class="plain step answered"
            aria-label="Change {topic(question)}"
            aria-describedby="answer-{question.name}"
            data-records-nothing=""
            on.click={go_on(Opened { question })}
          >
            <span>{topic(question)}</span>
            <b id="answer-{question.name}">{answer_text(answer)}</b>
            <Icon name={icons.pencil}/>
          </button>
        } else {
          <div class="step waiting"><span>{topic(question)}</span><i>"to come"</i></div>
        }
      </li>
    }
  </ol>
  <Offers
    probe={probe}
    on.answer={
      state.record(probe, value)
      go_on()
    }
    on.leave={
      // The notebook refuses this if a number holds her, even one that this tab hasn't yet shown.
      state.record(probe, :had_to_leave)
      holding = state.question_holding_her(probe)
      go_on(holding.map(question => Opened { question, is_holding_her: true }))
    }
  />
  if state.report.status(probe) == :flooded and not state.report.is_reached(probe) {
    <p class="still-flooded">
      "The flood stays in the report, since a flooded probe never counts as low."
    </p>
  }
  <SetAside answers={state.current_round.set_aside(probe, state.report)}/>
  if @open_question is none { <NextStop from={probe}/> }
}

view Offers(probe: Probe, on.answer: Answer, on.leave) {
  if leaving.can_leave(state.report, probe) {
    <p class="leaving">{questions.before_leaving}</p>
    <OfferButton offer={:leave} on.press={on.leave()}/>
  }
  if state.report.entries[probe].was_left {
    <p class="leaving">{questions.after_leaving}</p>
    <OfferButton offer={:carry_on} on.press={on.answer(value)}/>
  }
  if route.can_report_water(state.report, probe) {
    <div class="row">
      <OfferButton offer={:dry} on.press={on.answer(value)}/>
      <OfferButton offer={:flooded} on.press={on.answer(value)}/>
    </div>
  }
}

view OfferButton(offer: Offer, on.press: Answer) {
  <button type="button" class="offer" on.click={on.press(offer.answer)}>{offer.text}</button>
}

view SetAside(answers: [Answer]) {
  if answers.is_empty() { return }

  <aside class="set-aside">
    <p>"Left out of the report, and kept in case you change back:"</p>
    <ul>
      for answer in answers key answer.question {
        <li>"{topic(answer.question)}: {answer_text(answer)}"</li>
      }
    </ul>
    for answer in answers key answer.question {
      // Only a skip sets a first reading aside.
      if answer is :methane(percent) and percent > trigger {
        <p class="caution" role="alert">
          <b>"A high reading of {percent}% is being left out."</b>
          " To keep it, change Access to “{choice_text(:access(:sampled))}”. If you can't finish here, then press “{Offer.leave.text}”."
        </p>
      }
    }
    if answers.any(answer => answer is :repeat(percent) and percent > trigger) {
      <p class="caution">"That repeat was above the trigger, so be sure of your correction."</p>
    }
  </aside>
}

view NextStop(from: Probe) {
  stop = route.next_stop(state.report, from) else all_probes.first_where(state.has_draft)

  if stop is some(probe) {
    is_reached = state.report.is_reached(probe)
    <div class="next-stop" class.search={is_reached} data-records-nothing="">
      <p>{questions.directions(probe, state.report.status(probe), is_reached)}</p>
      <button type="button" id="next-step" class="primary" on.click={open_probe(probe)}>
        "Go to {label(probe)}" <Icon name={icons.arrow_right}/>
      </button>
    </div>
  } else {
    <div class="next-stop" id="next-step" tabindex="-1">
      if state.is_call_due {
        <p>"No probe has a question waiting, but a call to the duty officer is still due."</p>
      } else {
        <p>"The round is complete. No probe has a question waiting."</p>
      }
    </div>
  }
}
