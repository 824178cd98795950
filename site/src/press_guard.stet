// Stops the second half of a double press before any handler hears of it. That covers every button
// on the page, the dialog's too, unless it's in an element that says `data-records-nothing`.
import browser
import ./presses { Means, Press, Presses }

var recent = Presses()

pub fn guard_presses() {
  window.on_click(event => judge(event), capture: true)
  window.on_input(_ => @recent = Presses())
}

fn judge(event: browser.PointerEvent) {
  // A press that misses counts for nothing. The map's probes are pressed like buttons.
  button = event.target_element?.closest("button, [data-probe]") else return
  press = Press { button: button.text_content, means: means_of(event), time: Clock.monotonic() }

  if @recent.is_double(press) and button.closest("[data-records-nothing]") is none {
    event.prevent_default()
    event.stop_immediate_propagation()
  } else {
    @recent.count(press)
  }
}

// A key's click has no count, and no point.
fn means_of(event: browser.PointerEvent) -> Means {
  if event.detail > 0 {
    return :pointer(whole(event.client_x), whole(event.client_y))
  }

  if document.active_element?.matches("input") == true { :enter_in_field } else { :key }
}

fn whole(number: F64) -> i32 { i32(number.round().to_int() else panic("a point is finite")) }
