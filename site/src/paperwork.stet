// The parts of the slip that say whose call it was, and when.

pub table Blank | label: Str {
  caller        | "Caller"
  address       | "Address"
  dispatcher    | "Taken by"
}

pub data Paperwork { began_at: Moment, entries: Map<Blank, Text> = Map() }

pub fn Paperwork.entry(self, blank: Blank) -> Text { @entries.get(blank) else "" }

pub fn Paperwork.is_blank(self) -> Bool { @entries.all((_, text) => text.is_blank()) }

// With no server to count slips, the number comes from the second at which the call began.
pub fn Paperwork.number(self) -> Text {
  seconds = @began_at.ms() / 1000
  "{(seconds / 10_000 % 10_000).zero_pad(4)}-{(seconds % 10_000).zero_pad(4)}"
}
