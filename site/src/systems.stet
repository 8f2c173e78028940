// The nine types of system that the key tells apart. They're invented, though they follow the ways
// in which real home batteries are wired.

pub table Arrangement | label: Str                  | short_label: Str {
  shared              | "Shares the solar inverter" | "Shared inverter"
  own                 | "Has its own inverter"      | "Own inverter"
  alone               | "Stands alone, no solar"    | "Stands alone"
}

pub table Backup | label: Str                 | short_label: Str {
  no_backup      | "No backup"                | "No backup"
  essentials     | "Backs up the essentials"  | "Essentials"
  whole_house    | "Backs up the whole house" | "Whole house"
}

// A code's letter gives the arrangement, and its digit gives the backup.
pub table System | code: Str | arrangement: Arrangement | backup: Backup | title: Str {
  a1             | "A1"      | :shared                  | :no_backup     | "Hybrid Saver"
  a2             | "A2"      | :shared                  | :essentials    | "Hybrid Reserve"
  a3             | "A3"      | :shared                  | :whole_house   | "Hybrid Island"
  b1             | "B1"      | :own                     | :no_backup     | "Add-on Saver"
  b2             | "B2"      | :own                     | :essentials    | "Add-on Reserve"
  b3             | "B3"      | :own                     | :whole_house   | "Add-on Island"
  c1             | "C1"      | :alone                   | :no_backup     | "Solo Saver"
  c2             | "C2"      | :alone                   | :essentials    | "Solo Reserve"
  c3             | "C3"      | :alone                   | :whole_house   | "Solo Island"
}

pub fn System.has_solar(self) -> Bool { @arrangement != :alone }

pub fn System.description(self) -> Text { "{how_it_works(@arrangement)} {in_an_outage(@backup)}" }

table how_it_works(arrangement: Arrangement) -> Str {
  :shared => "The solar panels and the battery feed one inverter, which supplies the house."
  :own    => "The battery has an inverter of its own, beside the one for the solar panels."
  :alone  => "There are no solar panels, and the battery charges from the grid."
}

table in_an_outage(backup: Backup) -> Str {
  :no_backup   => "In an outage, the house goes dark like any other."
  :essentials  => "In an outage, only the circuits on a small second panel stay on."
  :whole_house => "In an outage, a gateway cuts off the grid and the whole house stays on."
}

test "each arrangement and backup make one type" (arrangement: Arrangement, backup: Backup) {
  expect System.all.count(it => it.arrangement == arrangement and it.backup == backup) == 1
}
