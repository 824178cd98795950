// Telling the second half of a double press from a press that she meant.

const double_press_time = 1s
const double_press_pixels = 20

// A finger or a mouse has a point in the window. Enter in a number's field presses Record.
pub type Means = pointer(x: i32, y: i32) | key | enter_in_field

// A button is known by its words, since the form draws it afresh for each question.
pub data Press { button: Text, means: Means, time: MonotonicTime }

fn Press.is_soon_after(self, first: Press) -> Bool { @time - first.time < double_press_time }

fn Press.is_in_place_of(self, first: Press) -> Bool {
  @button == first.button or match (first.means, @means) {
    (:pointer(x1, y1), :pointer(x2, y2)) =>
      squared_gap(x1, x2) + squared_gap(y1, y2) <= double_press_pixels * double_press_pixels

    // A press can move the focus to a field, which is then under her key.
    (:key | :enter_in_field, :enter_in_field) => true
    else => false
  }
}

fn squared_gap(from: i128, to: i128) -> i128 { (to - from) * (to - from) }

// The latest presses that counted.
pub type Presses { counted: List<Press> }

pub fn Presses.new() -> Presses {
  claim every press: Press { not result.is_double(press) }

  Presses { counted: [] }
}

pub fn Presses.is_double(self, press: Press) -> Bool {
  @counted.any(first => press.is_soon_after(first) and press.is_in_place_of(first))
}

pub fn Presses.count(edit self, press: Press) {
  // A press that counts makes doubles of just those that follow it closely, and excuses none.
  claim every later: Press {
    if later.time >= press.time {
      @is_double(later) == ((old self).is_double(later) or follows_closely(later, press))
    }
  }

  @counted.retain(first => press.is_soon_after(first))
  @counted.push(press)
}

spec fn follows_closely(later: Press, first: Press) -> Bool {
  later.time - first.time < 1s
    and (later.button == first.button
      or (first.means is :pointer(x1, y1)
        and later.means is :pointer(x2, y2)
        and (x2 - x1) * (x2 - x1) + (y2 - y1) * (y2 - y1) <= 20 * 20)
      or (first.means is not :pointer(_, _) and later.means == :enter_in_field))
}
