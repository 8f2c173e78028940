import test_tabs { BrowserTab, css }
import ./helpers { column, give, open_call, reload_with, saved_call }
import ./questions { Question }
import ./sentences { garage_check }

with test_tabs

fn is_in_window(tab: BrowserTab, selector: Str, height: Int) -> Bool {
  box = tab.bounding_box(css(selector))
  box.y >= 0.0 and box.y + box.height <= F64(height)
}

test "the question, its answers, the possibilities and the alarm are in view together" {
  set_time_limit(120s)
  (width, height) = each((390, 760), (1280, 720))
  tab = open_call("")
  tab.resize(width, height)
  for _ in 0..14 {
    for part in [".question h2", ".answers", ".possibilities", ".alarm"] {
      expect is_in_window(tab, part, height)
    }

    give(tab, "c")
    expect not tab.overflows_horizontally(css("html"))
  }
}

test "no button in the top bar or on a card is cut off, in the narrowest window" {
  set_time_limit(120s)
  tab = open_call(each("n", "ns"))
  for width in [320, 360, 375] {
    tab.resize(width, 700)
    for (frame, buttons) in [
      ("html", ".top-bar button"),
      (".question", ".answers button"),
      (".question", ".question footer button"),
    ] {
      room = tab.bounding_box(css(frame))
      expect tab.count(css(buttons)) == if frame == "html" { 2 } else { 3 }
      for number in 1..=tab.count(css(buttons)) {
        button = css("{buttons}:nth-of-type({number})")
        box = tab.bounding_box(button)
        expect 0.0 <= room.x <= box.x and box.x + box.width <= room.x + room.width <= F64(width)
        expect not tab.overflows_horizontally(button)
      }
    }
  }
}

test "a second look comes into view, and its longer words move no button" {
  set_time_limit(120s)
  (width, height) = each((390, 760), (1280, 720))
  tab = open_call("*nnyyynnc")
  tab.resize(width, height)
  buttons = tab.bounding_box(css(".answers"))
  expect not buttons.overlaps(tab.bounding_box(css(".possibilities")))
  expect not tab.bounding_box(css(".double-check")).overlaps(tab.bounding_box(css(".route")))
  for _ in 0..2 {
    tab.scroll_by(css(".top-bar"), 0.0, 2000.0)
    tab.press("y")
    expect tab.has_text(css(".script"), "Second look")
    expect tab.bounding_box(css(".answers")).y == buttons.y
  }
}

test "the advice comes into view when the alarm is raised from the foot of the slip" {
  tab = open_call("nyncycnny")
  tab.resize(390, 760)
  tab.click("Taken by")
  expect not is_in_window(tab, ".route", 760)
  tab.click(css(".alarm"))
  expect is_in_window(tab, ".emergency ol", 760)
}

test "the alarm's key puts the advice in plain view, from a question, a slip or an emergency" {
  set_time_limit(120s)
  tab = open_call(each("nynnn", "nny", "y"))
  tab.resize(390, 760)
  tab.scroll_by(css(".top-bar"), 0.0, 2000.0)
  if each(false, true) { tab.click("New call") }
  tab.press("!")
  expect tab.count(css("dialog")) == 0 and is_in_window(tab, ".emergency ol", 760)
}

test "F2 in a blank puts the advice in view, even from an emergency's own slip" {
  set_time_limit(120s)
  tab = open_call(each("nny", "y"))
  blank = each("Address", "Taken by")
  tab.resize(390, 760)
  tab.type(blank, "12 Elm Street!")
  tab.press("f2")
  expect is_in_window(tab, ".emergency ol", 760) and tab.value(blank) == "12 Elm Street!"
}

test "the direction to stay out comes into view when the garage's check is corrected on a phone" {
  tab = open_call("nccccccncc")
  tab.resize(390, 760)
  tab.click("{garage_check}: Can't tell")
  expect is_in_window(tab, ".directions", 760)
}

test "the words to come out are brought into view above the slip, and aren't printed" {
  set_time_limit(120s)
  (width, height) = each((390, 760), (1280, 500))
  tab = open_call("nynnnnn")
  tab.resize(width, height)
  tab.scroll_by(css(".top-bar"), 0.0, 2000.0)
  tab.click("{garage_check}: Can't tell")
  words = tab.bounding_box(css(".directions"))
  expect is_in_window(tab, ".directions", height)
  expect words.y + words.height <= tab.bounding_box(css(".slip")).y
  for bar in [".top-bar", ".possibilities"] {
    expect not words.overlaps(tab.bounding_box(css(bar)))
  }

  tab.set_printing(true)
  expect tab.is_visible(css(".slip")) and not tab.is_visible(css(".directions"))
}

test "whichever answer is corrected, any new words to read aloud come into view" {
  set_time_limit(120s)
  tab = open_call("nyncycnc")
  tab.resize(390, 600)
  spoken = css(".directions, .question h2")
  for row in reverse 1..=8 {
    given = tab.name_of(css(".log li:nth-child({row}) [aria-pressed=true]"))
    subject = tab.texts(css(".log .subject"))[row - 1]
    for choice in ["{subject}: No", "{subject}: Can't tell", given] {
      before = tab.texts(spoken)
      tab.scroll_by(css(".top-bar"), 0.0, 2000.0)
      tab.press_in(choice, "enter")
      after = tab.texts(spoken)
      if after != before and not after.is_empty() {
        expect is_in_window(tab, ".question [aria-live]", 600)
      }
    }
  }
}

test "the alarm stays in reach at the foot of a type's details" {
  (width, height) = each((390, 600), (1280, 500))
  tab = open_call("n")
  tab.resize(width, height)
  tab.click(css(".tile", text: "B3"))
  tab.scroll_by(css("dialog"), 0.0, 2000.0)
  expect not is_in_window(tab, ".standing", height)
  expect is_in_window(tab, ".alarm", height) and not tab.overflows_horizontally(css("dialog"))
  tab.click(css(".alarm"))
  expect is_in_window(tab, ".emergency li:first-child", height)
}

test "the answers so far have room in a wide, short window" {
  tab = open_call("nynnn")
  tab.resize(1093, 500)
  expect tab.bounding_box(css(".log")).height >= 100.0
}

test "an answer can be seen and corrected, whatever the window's shape" {
  set_time_limit(120s)
  tab = open_call("nynnnn")
  for width in [320, 900, 901, 1280] {
    for height in [360, 461, 501, 560, 621, 900] {
      tab.resize(width, height)

      // The first of these leaves no type, so the list shares its room with a warning.
      for choice in ["Red SOLAR label: No", "Red SOLAR label: Yes"] {
        tab.click(choice)
        expect tab.attribute(choice, "aria-pressed") == "true"
        expect tab.bounding_box(css(".scroller")).height >= 2.0 * tab.bounding_box(choice).height
      }
    }
  }
}

test "tabbing to an earlier answer brings it out from under the possibilities" {
  tab = open_call("nynnn")
  tab.resize(800, 600)
  for _ in 0..23 { tab.press("tab") }
  expect tab.is_focused("Yellow STAYS LIVE warning: Yes")
  expect not tab.bounding_box(css(":focus")).overlaps(tab.bounding_box(css(".possibilities")))
}

test "every control that Tab reaches is clear of the bars that stay in view" {
  set_time_limit(120s)
  tab = open_call(each("nynnn", "nny"))
  tab.resize(800, 600)
  control = css("button:focus, textarea:focus")
  for (pressed, goal) in [
    ("tab", ".log li:last-child button:last-child"),
    ("shift+tab", ".alarm"),
  ] {
    while not tab.is_focused(css(goal)) {
      tab.press(pressed)
      for bar in [".top-bar", ".possibilities"] {
        if tab.count(control) == 1 and tab.count(css("{bar} :focus")) == 0 {
          expect not tab.bounding_box(control).overlaps(tab.bounding_box(css(bar)))
        }
      }
    }
  }
}

test "a printout has the slip and none of the controls" {
  tab = open_call("nny")
  expect tab.is_visible(css("button"))
  tab.set_printing(true)
  expect tab.is_visible("Type C3: Solo Island") and not tab.is_visible(css("button"))
}

// No real call is longer than one in which every sign has had a second look.
fn add_second_looks(tab: BrowserTab) {
  signs = Question.all.filter(question => not question.is_safety_check())
  look = `{"first":{"question":"SIGN","answer":"yes"},"answer_count":14}`
  looks = signs.map(sign => look.replace("SIGN", sign.name)).join(",")
  saved = saved_call(tab)
  reload_with(tab, saved.replace(`"second_looks":[`, `"second_looks":[` + looks))
  expect column(tab, 3).count(cell => cell.contains("first said") or cell.contains("twice"))
    == signs.size
}

// A test's tab has no sheets. This is the room that both A4 and Letter have, in half-inch margins.
const sheet_width = 698
const sheet_height = 960

test "the longest slips fit one sheet, and the width of a screen" {
  set_time_limit(120s)
  (answers, is_emergency) = each(
    ("nnyccccccccccc", false),
    ("nnysns", false),
    ("css", false),
    ("cccccccccnynyc", false),
    ("cccccccccccccc", false),
    ("cccccccccccccc", true),
  )
  tab = open_call("*{answers}")
  if is_emergency { tab.press("!") }
  for blank in ["Caller", "Address", "Taken by"] { tab.type(blank, "One line") }
  if each(false, true) { add_second_looks(tab) }
  for width in [390, 920, 1280] {
    tab.resize(width, 760)
    for part in ["html", ".slip", ".observations"] {
      expect not tab.overflows_horizontally(css(part))
    }
  }

  tab.resize(sheet_width, sheet_height)
  tab.set_printing(true)
  expect column(tab, 1).size >= 14 and tab.bounding_box(css(".page")).height <= F64(sheet_height)
  expect not tab.overflows_horizontally(css(".observations"))
}
