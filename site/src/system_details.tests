import test_tabs { css }
import ./helpers { open_call }

with test_tabs

test "a type's details say what ruled it out, and list its signs" {
  tab = open_call("nyy")
  tab.click(css(".tile", text: "C2"))
  expect tab.texts(css(".standing"))
    == ["Ruled out by: Red SOLAR label (yes); Cabinet marked GATEWAY (yes)."]
  expect tab.texts(css(".signs-present span"))
    == ["Gray box marked BATTERY", "BACKUP light on the battery", "Small ESSENTIAL LOADS panel"]
  expect tab.texts(css(".signs-varies span")) == ["Yellow STAYS LIVE warning"]
  expect tab.is_visible(
    "There are no solar panels, and the battery charges from the grid. In an outage, only the circuits on a small second panel stay on."
  )
  tab.click("Close")
  tab.click(css(".tile", text: "B3"))
  expect tab.texts(css(".standing")) == ["This type fits every answer so far."]
}

test "the wiring diagram has each type's own blocks, and lights what stays on" {
  (code, blocks, lit) = each(
    (
      "A2",
      "Solar panels Essential loads Meter House Main panel Shared inverter Battery",
      "Essential loads",
    ),
    (
      "B3",
      "Solar inverter Solar panels Gateway Meter House Main panel Battery inverter Battery",
      "House",
    ),
    ("C1", "Meter House Main panel Battery inverter Battery", ""),
  )
  tab = open_call("")
  tab.click(css(".tile", text: code))
  expect tab.texts(css(".wiring text")).join(" ") == blocks
  expect tab.texts(css(".wiring .lit text")).join(" ") == lit
}
