// Takes the clicks on Withdraw and Restore. Once one has done its work, the button under the
// pointer is often another answer's, or its own opposite, so the rest of a double click mustn't
// count.
import ./saving

const double_click_ms = 500.0
const double_click_pixels = 16.0

// This has the click's own time, since a large tray can keep the page busy for longer than that.
data Click { time_stamp: F64, x: F64, y: F64 }

var latest: Click? = none

// It's false if the click changed nothing.
pub fn click(event: PointerEvent, number: Int, is_withdrawn: Bool) -> ignorable Bool {
  if is_second_half(event) { return false }
  @latest = Click { time_stamp: event.time_stamp, x: event.client_x, y: event.client_y }
  saving.set_withdrawn(number, is_withdrawn)
}

// A browser counts a mouse's clicks by her own settings, but may count each of two taps as a first.
// A key has no count.
fn is_second_half(event: PointerEvent) -> Bool {
  if event.click_count != 1 { return event.click_count > 1 }
  first = @latest else return false
  event.time_stamp - first.time_stamp < double_click_ms
    and max((event.client_x - first.x).abs(), (event.client_y - first.y).abs())
      < double_click_pixels
}
