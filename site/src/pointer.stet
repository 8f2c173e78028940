// Only the first of a run of clicks or taps presses anything, since the rest land on whatever has
// come under the pointer, unread. That's seen to here for the whole page, and not by each control.
import browser

// A click belongs to the run of the one before, if it's within this time and this many pixels.
const run_gap = 500ms
const run_reach = 24.0

var latest: (MonotonicTime, MouseEvent)? = none

// Whether the latest click or tap came after the first of its run.
pub var is_repeat = false

// These listeners capture, so they hear of a click before its control does.
pub fn watch() {
  // A run is counted by releases, since Stet drops some of its clicks before anyone hears of them.
  window.on_pointerup(release => count(release), capture: true)
  window.on_click(click => drop_if_repeat(click), capture: true)
}

fn count(release: MouseEvent) {
  now = Clock.monotonic()

  // The time is tested first, since reading a position moves a page test to Chromium.
  @is_repeat =
    @latest is some((time, before)) and now - time <= run_gap and is_near(before, release)
  @latest = (now, release)
}

fn is_near(one: MouseEvent, other: MouseEvent) -> Bool {
  (one.client_x - other.client_x).hypot(one.client_y - other.client_y) <= run_reach
}

fn drop_if_repeat(click: MouseEvent) {
  // A button that's pressed from the keyboard gets a click too, with a `detail` of 0.
  if click.detail == 0 or not @is_repeat { return }
  click.prevent_default()
  click.stop_propagation()
}
