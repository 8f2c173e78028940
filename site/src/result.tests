import test_tabs { css, wait }
import ./helpers { column, copied_text, finding_on, give, notes_on, open_call, question_on }
import ./sentences {
  charger_kit, check_from_afar, coupling_kit, hybrid_kit, rests_on_box_and_light, stays_live,
}

with test_tabs

test "the slip names the type, with the observations that support it" {
  tab = open_call("nyncycnny")
  expect finding_on(tab) == ["Type B2: Add-on Reserve", "Identified"]
  expect tab.has_text(css(".explanation"), "The battery has an inverter of its own")
  expect tab.has_text(css(".explanation"), "only the circuits on a small second panel stay on")
  expect tab.texts(css(".is-established .option"))
    == ["Has its own inverter", "Backs up the essentials"]
  expect tab.attribute(css(".wiring"), "aria-label")
    == "Wiring: Has its own inverter. Backs up the essentials."
  expect column(tab, 1)[1..3] == ["Red SOLAR label", "Cabinet marked GATEWAY"]
  expect column(tab, 2)[5..7] == ["At the meter", "At the garage"]
  expect column(tab, 3) == ["No", "Yes", "No", "Can't tell", "Yes", "Can't tell", "No", "No", "Yes"]
  expect column(tab, 4) == [
    "None when asked",
    "Rules out C1, C2, C3",
    "Rules out A3, B3",
    "Rules out nothing",
    "Rules out nothing more",
    "Rules out nothing",
    "None when asked",
    "Rules out A1, A2",
    "Rules out B1",
  ]
  expect notes_on(tab) == [
    stays_live,
    coupling_kit,
    "Rests on a single answer: Red SOLAR label (yes); Cabinet marked GATEWAY (no); Solar and battery into one box (no); BACKUP light on the battery (yes).",
  ]
}

test "the van is told which single answers a finding rests on, and of a close type's backup" {
  tab = open_call("nynnnnn")
  notes: List<Text> = [stays_live, hybrid_kit, rests_on_box_and_light]
  expect finding_on(tab) == ["Type A1: Hybrid Saver", "Identified"]
  expect notes_on(tab) == notes
  expect copied_text(tab).contains("FOR THE VAN\n- {notes.join("\n- ")}\n\n")
}

test "a type is confirmed once corrections leave no other close" {
  tab = open_call("nccccccncccccc")
  for choice in [
    "Cabinet marked GATEWAY: Yes",
    "Yellow STAYS LIVE warning: Yes",
    "Solar and battery into one box: Yes",
    "HYBRID badge: Yes",
  ] {
    tab.click(choice)
  }

  expect tab.texts(css(".stamp")) == ["Identified"]
  tab.click("Small ESSENTIAL LOADS panel: No")
  expect tab.texts(css(".headline, .stamp.passed")) == ["Type A3: Hybrid Island", "Confirmed"]
  expect tab.count(css(".wiring")) == 1 and tab.count(css(".is-established")) == 2
  assurance = "the whole house stays on. Every other type is ruled out by at least two answers."
  expect tab.has_text(css(".explanation"), assurance)
  copied = copied_text(tab)
  expect copied.contains("FINDING: Confirmed\nType A3:") and copied.contains(assurance)
  expect not copied.contains("Rests on")
}

// What the slip should say for a code's letter and for its digit, written out by hand.
table meaning_of(symbol: u8) -> (Str, Str) {
  'A'  => ("Shares the solar inverter", "The solar panels and the battery feed one inverter, which supplies the house.")
  'B'  => ("Has its own inverter", "The battery has an inverter of its own, beside the one for the solar panels.")
  'C'  => ("Stands alone, no solar", "There are no solar panels, and the battery charges from the grid.")
  '1'  => ("No backup", "In an outage, the house goes dark like any other.")
  '2'  => ("Backs up the essentials", "In an outage, only the circuits on a small second panel stay on.")
  else => ("Backs up the whole house", "In an outage, a gateway cuts off the grid and the whole house stays on.")
}

test "each type's slip gives its own arrangement and backup, on paper and as text" {
  (answers, code) = each(
    ("nynnnnn", "A1"),
    ("nynyn", "A2"),
    ("nyyn", "A3"),
    ("nynnyynn", "B1"),
    ("nynyyy", "B2"),
    ("nyyyy", "B3"),
    ("nnnnnn", "C1"),
    ("nnny", "C2"),
    ("nny", "C3"),
  )
  (arrangement, wiring) = meaning_of(code[0])
  (backup, outage) = meaning_of(code[1])
  tab = open_call(answers)
  expect tab.has_text(css(".headline"), "Type {code}:")
  expect tab.texts(css(".explanation")) == ["{wiring} {outage}"]
  expect tab.texts(css(".is-established .option")) == [arrangement, backup]
  copied = copied_text(tab)
  expect copied.contains("FINDING: Identified\nType {code}:")
  expect copied.contains("\n{wiring} {outage}\nArrangement: {arrangement}\nBackup: {backup}\n")
}

test "when several types fit, the slip ticks only what they share" {
  tab = open_call("nnncncc")
  expect finding_on(tab) == ["2 types still fit", "Not settled"]
  expect tab.is_visible("The caller couldn't see enough, and it could be any of C1, C2.")
  expect tab.texts(css(".is-established .option")) == ["Stands alone, no solar"]
  expect tab.texts(css(".is-possible .option")) == ["No backup", "Backs up the essentials"]
  expect tab.count(css(".wiring")) == 0
}

test "the longest call has all its observations on the slip" {
  expect column(open_call("c".repeat(14)), 3) == List.filled(14, "Can't tell")
}

test "answers that clash get a slip with nothing ticked" {
  tab = open_call("nyyn")
  tab.click("Red SOLAR label: No")
  expect finding_on(tab) == ["No type fits these answers", "Recheck"]
  expect tab.has_text(css(".explanation"), "Red SOLAR label (no); Gray box marked BATTERY (no).")
  expect tab.count(css(".option")) == 0
}

test "an emergency's slip keeps the observations, and names no type" {
  tab = open_call("nny")
  tab.click(css(".alarm"))
  expect finding_on(tab) == ["Smoke, hissing or swelling reported", "Emergency"]
  expect column(tab, 3) == ["No", "No", "Yes", "Yes"]
  expect tab.texts(css(".observations tr:last-child td"))
    == ["Smoke, hissing or swelling, reported unasked", "During the call", "Yes", "Danger reported"]
  expect tab.count(css(".option")) == 0 and not tab.is_visible("Undo last answer")
}

test "a call can end early, and be taken up where it stopped" {
  tab = open_call("nyy")
  tab.click("End the call here")
  expect tab.is_visible("The call ended early, and it could be any of A3, B3.")
  tab.click("Resume the call")
  expect question_on(tab).contains("marked BATTERY")
}

test "the slip is dated from the first answer" {
  tab = open_call("")
  wait(2h)
  give(tab, "n")
  wait(10m)
  give(tab, "ny")
  expect tab.has_text(css(".serial"), "Mar 1, 2027, 11:00")
}

test "one caller's name doesn't end up on the next one's slip" {
  tab = open_call("")
  tab.click("End the call here")
  tab.type("Caller", "Ann Okafor")
  tab.click("Resume the call")
  tab.click("New call")
  tab.click("Clear and start")
  give(tab, "nny")
  expect tab.value("Caller") == ""
}

test "the slip can be copied as text" {
  tab = open_call("nnn")
  tab.click("End the call here")
  tab.type("Caller", " Ann Okafor ")
  copied = copied_text(tab)
  expect tab.is_visible("The slip is copied.")
  expect copied == """
    HOME BATTERY INSPECTION SLIP
    No. 0389-1600, Mar 1, 2027, 9:00 AM
    Caller: Ann Okafor

    FINDING: Not settled
    2 types still fit
    The call ended early, and it could be any of C1, C2.
    Arrangement: Stands alone, no solar
    Backup: not settled (No backup / Backs up the essentials)

    OBSERVATIONS
    - At the start: Smoke, hissing or swelling (no). None when asked.
    - At the meter: Red SOLAR label (no). Rules out A1, A2, A3, B1, B2, B3.
    - At the meter: Cabinet marked GATEWAY (no). Rules out C3.

    FOR THE VAN
    - Circuits may stay live with the grid supply off.
    - Bring the grid charger kit.
    - To settle it on site, look for: BACKUP light on the battery; Small ESSENTIAL LOADS panel.

    Based only on what the caller described. Confirm on site before any work.
    """
}

test "a call that ended early has nothing to resume once a correction settles it" {
  tab = open_call("nyy")
  tab.click("End the call here")
  tab.click("Red SOLAR label: No")
  expect tab.is_visible("Type C3: Solo Island") and not tab.is_visible("Resume the call")
  tab.click("Undo last answer")
  expect question_on(tab).contains("GATEWAY")
}

test "a call that's ended on the first card prepares the van for anything" {
  tab = open_call("")
  tab.click("End the call here")
  expect finding_on(tab) == ["9 types still fit", "Not settled"]
  expect tab.has_text(css(".observations"), "No questions were answered.")
  notes = notes_on(tab)
  expect notes[..5] == [check_from_afar, stays_live, hybrid_kit, coupling_kit, charger_kit]
  expect notes.size == 6
    and notes[5].starts_with("To settle it on site, look for: Red SOLAR label;")
}

test "backing out of a call keeps its blanks" {
  tab = open_call("nny", by: :keys)
  tab.type("Caller", "Ada")
  tab.click("Undo last answer")
  for _ in 0..2 { tab.press("backspace") }
  expect question_on(tab).starts_with("Have you noticed") and not tab.is_disabled("New call")
  give(tab, "nny", by: :keys)
  expect tab.is_visible("Type C3: Solo Island") and tab.value("Caller") == "Ada"
}
