import test_tabs { BrowserTab, css, wait }
import ./helpers {
  Device, answer_count, answers_on, open_call, possible_on, question_on, saved_call, screens,
  try_each_control,
}
import ./sentences { get_away }

with test_tabs

// Each call here is taken by keys, so that nothing has been clicked when the test begins.

// Scrolls a control into view, and gives the point of the window where its middle is.
fn middle_of(tab: BrowserTab, control: Str) -> (F64, F64) {
  tab.hover(control)
  box = tab.bounding_box(control)
  (box.x + box.width / 2.0, box.y + box.height / 2.0)
}

// A test can only aim at a point of an element. On a phone's long page, a row is the surer one.
fn element_at(tab: BrowserTab, device: Device, y: F64) -> Text {
  if tab.is_visible(css("dialog")) { return css("dialog") }
  if device == :desktop { return css("html") }
  for number in 1..=answer_count(tab) {
    row = css(".log li:nth-child({number})")
    box = tab.bounding_box(row)
    if box.y <= y < box.y + box.height { return row }
  }

  css("html")
}

// Clicks or taps a point of the window, whatever is there.
fn click_at(tab: BrowserTab, device: Device, x: F64, y: F64) {
  element = element_at(tab, device, y)
  box = tab.bounding_box(element)
  if device == :phone {
    tab.finger_down(element, x - box.x, y - box.y)
    tab.finger_up()
  } else {
    tab.point_at(element, x - box.x, y - box.y)
    tab.pointer_down()
    tab.pointer_up()
  }
}

fn click_run(tab: BrowserTab, device: Device, control: Str, count: Int, gap: Duration) {
  (x, y) = middle_of(tab, control)
  for _ in 0..count {
    click_at(tab, device, x, y)
    wait(gap)
  }
}

test "a triple click on a correction changes no other answer" {
  set_time_limit(120s)
  (letters, control, row) = each(
    ("nynnynnyy", "Second, smaller meter: Yes", 5),
    ("nynnynnny", "Cabinet marked GATEWAY: Yes", 2),
  )
  tab = open_call(letters, by: :keys, device: :desktop)
  var answers = answers_on(tab)
  click_run(tab, :desktop, control, 3, 300ms)
  answers[row] = "Yes"
  expect tab.texts(css(".stamp")) == ["Recheck"] and answers_on(tab) == answers
}

test "three taps on a correction change no other answer" {
  set_time_limit(120s)
  tab = open_call("nss", by: :keys, device: :phone)
  var answers = answers_on(tab)
  click_run(tab, :phone, "Red SOLAR label: Yes", 3, 300ms)
  answers[1] = "Yes"
  expect answers_on(tab) == answers and possible_on(tab) == "A1 A2 A3 B1 B2 B3"
}

test "three taps on a type's Close don't undo the last answer" {
  set_time_limit(120s)
  tab = open_call("nny", by: :keys, device: :phone)
  tab.tap(css(".tile", text: each("A1", "B2", "C3")))
  wait(2s)
  click_run(tab, :phone, "Close", 3, 300ms)
  expect tab.count(css("dialog")) == 0 and tab.is_visible("Type C3: Solo Island")
}

test "a long run of taps on Yes gives one answer, and a tap after it reports danger" {
  set_time_limit(120s)
  tab = open_call("nynny", by: :keys, device: :phone)
  click_run(tab, :phone, css(".answer-yes"), each(4, 8), 200ms)
  expect answer_count(tab) == 6 and question_on(tab).starts_with("From the entrance")
  wait(800ms)
  tab.tap(css(".answer-yes"))
  expect tab.is_visible(get_away)
}

test "whichever control a run begins on, the rest of it changes nothing" {
  set_time_limit(240s)
  (letters, opener) = each(screens)
  tab = open_call(letters, by: :keys, device: each(Device.all))
  try_each_control(tab, opener, control => {
    tab.hover(control)
    tab.pointer_down()
    tab.pointer_up()
    after_first = saved_call(tab)
    for gap in [100ms, 450ms, 300ms, 500ms, 450ms] {
      wait(gap)
      tab.pointer_down()
      tab.pointer_up()
      expect saved_call(tab) == after_first
    }
  })
}

test "a click begins a new run just if it's over half a second or 24 px from the one before" {
  set_time_limit(120s)
  device = each(Device.all)
  (gap, right, down, answers_given) = each(
    (500ms, 0.0, 0.0, 1),
    (501ms, 0.0, 0.0, 3),
    (200ms, 23.0, 0.0, 1),
    (200ms, 25.0, 0.0, 3),
    (200ms, 16.0, 16.0, 1),
    (200ms, 18.0, 18.0, 3),
  )
  tab = open_call("n", by: :keys, device: device)
  button = tab.bounding_box(css(".answer-cant_tell"))
  for count in [0.0, 1.0, 2.0] {
    click_at(tab, device, button.x + 10.0 + count * right, button.y + 10.0 + count * down)
    wait(gap)
  }

  expect answer_count(tab) == 1 + answers_given
}

test "the red button and the keys work at once in the middle of a run" {
  set_time_limit(120s)
  device = each(Device.all)
  tab = open_call("n", by: :keys, device: device)
  click_run(tab, device, css(".answer-cant_tell"), 3, 100ms)
  tab.press_in(css(".answer-no"), each("enter", "space", "n"))
  expect answers_on(tab) == ["No", "Can't tell", "No"]
  click_run(tab, device, css(".alarm"), 1, 0ms)
  expect tab.is_visible(get_away)
}

// A dialog's own first button takes the focus, so one that's open is shut first.
fn expect_keys_press_nothing(tab: BrowserTab) {
  if tab.is_visible(css("dialog")) { tab.press("escape") }
  wait(20s)  // Any toast has gone by now.
  before = (saved_call(tab), tab.screen())
  for pressed in ["space", "enter"] {
    tab.press(pressed)
    expect (saved_call(tab), tab.screen()) == before
  }
}

test "whichever control was clicked or tapped, Space and Enter then press nothing" {
  set_time_limit(240s)
  (letters, opener) = each(screens.filter(screen => screen.1 == ""))
  (device, is_focused_first) =
    each<(Device, Bool)>((:desktop, false), (:desktop, true), (:phone, false))
  tab = open_call(letters, by: :keys, device: device)
  try_each_control(tab, opener, control => {
    if is_focused_first { tab.focus(control) }
    if device == :phone { tab.tap(control) } else { tab.click(control) }
    expect_keys_press_nothing(tab)
  })
}

test "nor do they after a click on the switch's label, or on the way out of a dialog" {
  set_time_limit(120s)
  tab = open_call("nny", by: :keys, device: :desktop)
  for control in each<List<Text>>(
    [css(".double-check")],
    [css(".tile.named"), css("dialog header > button:last-child")],
    [css(".top-bar button:last-child"), css("dialog [autofocus]")],
  ) {
    click_run(tab, :desktop, control, 1, 1s)
  }

  expect_keys_press_nothing(tab)
}

test "nor do they after a press that slid off its button, or the right button's" {
  set_time_limit(120s)
  tab = open_call("n", by: :keys, device: :desktop)
  if each(true, false) {
    tab.drag(css(".answer-yes"), css(".question h2"))
  } else {
    tab.right_click(css(".answer-yes"))
  }

  expect_keys_press_nothing(tab)
}

test "a run that ends on a dialog's red button gives it no keys, and none reach the question" {
  set_time_limit(120s)
  tab = open_call("n", by: :keys, device: :desktop)
  tab.resize(1024, 860)
  tile = css(".tile", text: "A1")
  tab.point_at(tile, 40.0, 40.0)
  for _ in 0..4 {
    tab.pointer_down()
    tab.pointer_up()
    wait(300ms)
  }

  expect tab.is_visible(css("dialog .alarm:hover"))
  pressed = each("space", "enter", "y", "f2")
  tab.press(pressed)
  expect tab.is_visible(get_away) == (pressed == "f2")
  expect pressed == "f2" or answers_on(tab) == ["No"]
}

test "a clicked button takes the focus from a blank, and Tab goes on from there" {
  set_time_limit(120s)
  tab = open_call("nny", by: :keys, device: :desktop)
  tab.type("Caller", "Ann")
  click_run(tab, :desktop, "Copy as text", 1, 1s)
  expect not tab.is_focused("Caller") and tab.value("Caller") == "Ann"
  tab.press("tab")
  expect tab.is_focused("Print")
}

test "Tab goes on from a clicked answer too, though the next card is scrolled into view" {
  set_time_limit(120s)
  device = each(Device.all)
  tab = open_call("n", by: :keys, device: device)
  click_run(tab, device, css(".answer-no"), 1, 1s)
  tab.press("tab")
  expect tab.is_focused(css(".answer-cant_tell"))
}
