import test_tabs { css }
import ./helpers { give, open_call, possible_on }

with test_tabs

test "the grid loses the types that each answer rules out" {
  tab = open_call("n")
  expect possible_on(tab) == "A1 A2 A3 B1 B2 B3 C1 C2 C3"
  give(tab, "yn")
  expect possible_on(tab) == "A1 A2 B1 B2"
  expect tab.texts(css(".possibilities [role=status]")) == ["4 of 9"]
  expect tab.texts(css(".heading.out")) == ["Whole house", "Stands alone"]
  tab.click("Back")
  expect possible_on(tab) == "A1 A2 A3 B1 B2 B3"
}

test "a screen reader is told which types are left" {
  tab = open_call("ny")
  expect tab.name_of(css(".tile", text: "A1"))
    == "A1. Shares the solar inverter. No backup. Possible."
  expect tab.name_of(css(".tile", text: "C1"))
    == "C1. Stands alone, no solar. No backup. Ruled out."
}

test "a caller who can never tell leaves all nine, and none is marked" {
  tab = open_call("c".repeat(14))
  expect possible_on(tab) == "A1 A2 A3 B1 B2 B3 C1 C2 C3"
  expect tab.count(css(".named")) == 0
}

test "the type that alone fits is marked" { expect open_call("nny").texts(css(".named")) == ["C3"] }

test "each house shows its type's panels, inverters and lights" {
  tab = open_call("")

  // A heading comes before each row of three.
  tiles = [6, 7, 8, 10, 11, 12, 14, 15, 16].map(place => ".tile:nth-child({place})")
  expect tiles.map(tile => tab.count(css("{tile} .solar"))) == [1, 1, 1, 1, 1, 1, 0, 0, 0]
  expect tiles.map(tile => tab.count(css("{tile} .inverter"))) == [1, 1, 1, 2, 2, 2, 1, 1, 1]
  expect tiles.map(tile => tab.count(css("{tile} .lit"))) == [0, 1, 3, 0, 1, 3, 0, 1, 3]
}
