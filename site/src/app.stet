// A field form that follows a high gas reading along a landfill's boundary until its extent is
// known.
import locale
import tab
import widgets/dialog
import ./days { read_today, time_to_midnight }
import ./entry { trigger }
import ./example
import ./explainer { Explainer }
import ./field_form { FieldForm }
import ./landfill { site_name }
import ./notebook
import ./press_guard { guard_presses }
import ./round
import ./state

// Her round is erased only after she says yes.
claim before state.erase(_) { dialog.confirm returned true }

// Only these two write to it, and neither can be called while the worked example is open.
claim never uses Storage.set except [state.save, state.erase]

// An answer goes to the probe that headed the form when she gave it.
claim before notebook.Notebook.apply(_, step) {
  if step is :record(probe, _, _) { field_form.heading(probe) called }
}

claim never uses state.record except [field_form.ProbeSheet]
claim never uses round.Round.record except [notebook.Notebook.apply, example.example_round]

view Page() {
  <div class="page light" on.mount={guard_presses()}>
    <Masthead/>
    if state.is_example {
      <p class="example-notice">
        <b>"This is a worked example, and nothing in it is saved."</b>
        " Give GP7 a low reading to close the stretch, or a high one to go on."
      </p>
    } else if state.is_unsaved {
      <p class="storage-warning screen-only" role="alert">
        <b>"This browser isn't saving your answers."</b>
        " Download or print the report before you leave the page."
      </p>
    } else if state.is_unreadable {
      <p class="storage-warning screen-only" role="alert">
        <b>"The round that's saved in this browser can't be read."</b>
        " If you use the form, a new round takes its place."
      </p>
    }
    if state.was_erase_refused and not state.is_example {
      <p class="not-erased screen-only" role="alert">
        <b>"Nothing was erased."</b>
        " Your answers or calls changed in another tab while the question was open. Look them over before you start a new round."
      </p>
    }
    <OldRoundNotice/>
    <main>
      // The key stops a correction that was begun in one round from carrying over to another.
      <FieldForm key={(state.is_example, state.begun_on is none)}/>
      <Explainer/>
    </main>
    <dialog.ConfirmDialog/>
  </div>
}

view Masthead() {
  <header class="masthead">
    <p class="title">
      "Gas Probe Round "
      <small>
        "{site_name} closed landfill · trigger {trigger}%"
        for i, day in state.dates key i {
          if i == 0 { " · " } else { " to " }
          <time>{locale.date(day)}</time>
        }
      </small>
    </p>
    <div class="row screen-only" data-records-nothing="">
      <button
        type="button"
        on.click={if state.is_example { state.close_example() } else { state.open_example() }}
      >
        if state.is_example { "Back to my round" } else { "See a worked example" }
      </button>
      if state.begun_on is not none {
        <button type="button" class="ghost" on.click={offer_new_round()}>"New round"</button>
      }
    </div>
  </header>
}

view OldRoundNotice() {
  var today = read_today()

  // A page can be left open overnight. A sleeping device stops its timers, so the date is also read
  // whenever she comes back to the page, moves or answers.
  task follow_the_date {
    run while tab.visible
    restart on state.at, state.recorded

    loop {
      @today = read_today()
      await sleep(time_to_midnight())
    }
  }

  if state.begun_on is some(day) and day < @today {
    <div class="old-round row screen-only" role="status" data-records-nothing="">
      <p>
        <b>"This round was begun on {locale.date(day)}."</b>
        " If you carry on, its earlier readings still count."
      </p>
      <button type="button" on.click={offer_new_round()}>"Start a new round"</button>
    </div>
  }
}

action offer_new_round() {
  skip if running

  seen = state.recorded
  warning = if state.is_call_due {
    "A call is due: the duty officer has yet to be told of an urgent reading. "
  } else {
    ""
  }

  detail =
    "{warning}This erases every answer and call. Download or print the report first if you need it."
  if await dialog.confirm(
    "Start a new round?",
    detail: detail,
    accept: "Erase and start",
    is_destructive: true,
  ) {
    state.start_new_round(seen)
  }
}
