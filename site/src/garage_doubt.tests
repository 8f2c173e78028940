// What the page does when a caller can't tell whether the garage is safe.
import test_tabs { BrowserTab, css }
import ./helpers { give, open_call }

with test_tabs

const check = "Smoke, hissing or swelling in the garage"

const warning =
  "The caller didn't rule out smoke, hissing or swelling. Check from a distance first."

fn copied_text(tab: BrowserTab) -> Text {
  tab.click("Copy as text")
  tab.copied() else panic("nothing was copied")
}

test "a doubt that Back took off the answers is still on the slip, even after a reload" {
  tab = open_call("nyyyn?")
  for _ in 0..2 { tab.click("Back") }
  give(tab, "y")
  tab.reload()
  expect tab.has_text(css(".headline"), "Type B3:") and tab.texts(css(".stamp")) == ["Identified"]
  expect tab.texts(css(".notes li")).has(warning)
  expect tab.count(css(".log li")) == 5 and tab.count(css(".observations tbody tr")) == 6
  expect tab.texts(css(".observations tr:last-child td"))
    == [check, "At the garage", "Can't tell", "Not confirmed safe"]
  expect copied_text(tab).contains(
    "- At the garage: {check} (can't tell). Not confirmed safe.\n\nFOR THE VAN\n- {warning}\n"
  )
}
