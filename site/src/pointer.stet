// A click or tap presses a control just once, and that's seen to here for the whole page. The rest
// of a run would press whatever had come under the pointer, and so would Space or Enter, if the
// control kept the focus.
import browser

// A click belongs to the run of the one before, if it's within this time and this many pixels.
const run_gap = 500ms
const run_reach = 24.0

var latest: (MonotonicTime, MouseEvent)? = none

// Whether the latest click or tap came after the first of its run. No control has to test this to
// be safe from one. The question's card reads it only to bring up a reminder.
pub var is_repeat = false

// These listeners capture, so they hear of a click before its control does.
pub fn watch() {
  // A run is counted by releases, since Stet drops some of its clicks before anyone hears of them.
  window.on_pointerup(release => count(release), capture: true)
  window.on_mousedown(press => withhold_focus(press), capture: true)
  window.on_click(click => vet(click), capture: true)
}

fn count(release: MouseEvent) {
  now = Clock.monotonic()

  // The time is tested first, since reading a position moves a page test to Chromium.
  @is_repeat =
    @latest is some((time, before)) and now - time <= run_gap and is_near(before, release)
  @latest = (now, release)
}

fn is_near(one: MouseEvent, other: MouseEvent) -> Bool {
  (one.client_x - other.client_x).hypot(one.client_y - other.client_y) <= run_reach
}

fn control_under(event: MouseEvent) -> Element? {
  element = try event.target?.as<Element>()
  element.closest("button, input")
}

// A tap ends in a mousedown too, and that's what would give a control the focus.
fn withhold_focus(press: MouseEvent) {
  control = control_under(press) else return
  press.prevent_default()

  // It has the focus for an instant, so that a blank loses it, and Tab goes on from here.
  control.focus(prevent_scroll: true)
  take_focus_from(control)
}

// An open dialog has to keep the focus, or its keys would reach the question behind it.
fn take_focus_from(control: Element) {
  if control.closest("dialog") is some(dialog) {
    dialog.focus(prevent_scroll: true)
  } else {
    control.blur()
  }
}

fn vet(click: MouseEvent) {
  // A button that's pressed from the keyboard gets a click too, with a `detail` of 0.
  if click.detail == 0 { return }

  // A label gives its control the focus as it passes the click on.
  if control_under(click) is some(control) { take_focus_from(control) }
  if @is_repeat {
    click.prevent_default()
    click.stop_propagation()
  }
}
