import test_tabs { BrowserTab, css }
import ./helpers { copied_text, notes_on, open_call }
import ./sentences { keep_away }

with test_tabs

// Every word counts here. If you change one, check that it only ever sends the caller away from the
// battery, and asks them to do nothing to it.
const reviewed_advice = """
  Stop the questions. Read this aloud now.
  Get away from the battery now.
  Take everyone outside, well clear of the house and any smoke. Don't touch anything on the way.
  Hang up and call emergency services.
  Tell them that it's a home battery, and what you saw or heard.
  Don't go back for anything.
  Wait for the fire crew, even if it seems to have stopped.
  Let the caller go, and don't send a van. This call can't be resumed.
  """

fn expect_whole_advice(tab: BrowserTab) {
  lines = tab.texts(css(".emergency h2, .emergency li > *, .emergency p"))
  expect lines.join("\n") == reviewed_advice

  // Nothing else is in the panel, whatever its tag.
  expect tab.texts(css(".emergency")).join("").replace(" ", "") == lines.join("").replace(" ", "")
  expect tab.count(css(".question")) == 0
}

test "the alarm gives the whole advice, wherever the caller is" {
  tab = open_call(each("", "ny", "nynnnn", "nynnnc", "nny", "cccccccccccccc"))
  tab.press("!")
  expect_whole_advice(tab)
}

test "a yes to a safety check gives the whole advice, which outlasts a reload" {
  tab = open_call(each("y", "nynnny", "cccccccy"))
  expect_whole_advice(tab)
  tab.reload()
  expect_whole_advice(tab)
}

test "a safety check that's changed to yes gives the whole advice, even after the call was ended" {
  tab = open_call("nynnnn")
  tab.click("End the call here")
  tab.click("Smoke, hissing or swelling{each("", " in the garage")}: Yes")
  expect_whole_advice(tab)
}

test "filling in the slip leaves the advice in place" {
  tab = open_call("y")
  for blank in ["Caller", "Address", "Taken by"] { tab.type(blank, "Ann") }
  expect_whole_advice(tab)
}

test "the slip has an observation for a danger that was reported unasked" {
  tab = open_call("n")
  tab.press("!")
  expect tab.has_text(css(".observations"), "Danger reported")
}

test "a slip lists one report of danger if it's an emergency's, and otherwise none" {
  tab = open_call(each("", "y", "c", "ny", "nynnny", "nynnnc", "nny", "cccccccccccccc"))
  if tab.count(css(".question")) == 1 { tab.click("End the call here") }
  for _ in 0..each(0..=2) { tab.press("!") }
  reports = tab.count(css(".stamp", text: "Emergency"))
  expect tab.count(css(".observations td", text: "Danger reported")) == reports
  copied = copied_text(tab)
  expect copied.lines().count(line => line.ends_with("(yes). Danger reported.")) == reports
}

test "an emergency's slip tells the van to keep away, and nothing else" {
  tab = open_call("y")
  expect notes_on(tab) == [keep_away]
  expect copied_text(tab) == """
    HOME BATTERY INSPECTION SLIP
    No. 0389-1600, Mar 1, 2027, 9:00 AM

    FINDING: Emergency
    Smoke, hissing or swelling reported
    The questions were stopped, with advice to get away and call emergency services.

    OBSERVATIONS
    - At the start: Smoke, hissing or swelling (yes). Danger reported.

    FOR THE VAN
    - Don't attend until emergency services have cleared the site.

    Based only on what the caller described. Confirm on site before any work.
    """
}
