// A block diagram of how a type is wired, from the meter on the left to the battery on the right.
import ../systems { System }

// The blocks are centered on a grid of five columns and three rows.
fn x_of(column: Int) -> Int { 44 + column * 108 }

fn y_of(row: Int) -> Int { 24 + row * 60 }

pub view Wiring(system: System) {
  height = y_of(if system.backup == :essentials { 2 } else { 1 }) + 24

  <svg
    class="wiring"
    viewBox="0 0 520 {height}"
    role="img"
    aria-label="Wiring: {system.arrangement.label}. {system.backup.label}."
  >
    <path d="M{x_of(0)} {y_of(1)}H{x_of(4)}M{x_of(2)} {y_of(0)}V{y_of(1)}"/>
    match system.arrangement {
      :shared => <path d="M{x_of(4)} {y_of(0)}H{x_of(3)}V{y_of(1)}"/>
      :own => {
        <path d="M{x_of(4)} {y_of(0)}H{(x_of(2) + x_of(3)) / 2}V{y_of(1)}"/>
        <Block column={3} row={0} kind="inverter" label="Solar inverter"/>
      }
      :alone => {}
    }
    if system.has_solar() {
      <Block column={4} row={0} kind="solar" label="Solar panels"/>
    }
    match system.backup {
      :essentials => {
        <path d="M{x_of(3)} {y_of(1)}V{y_of(2)}"/>
        <Block column={3} row={2} kind="lit" label="Essential loads"/>
      }
      :whole_house => <Block column={1} row={1} label="Gateway"/>
      :no_backup => {}
    }
    <Block column={0} row={1} label="Meter"/>
    <Block
      column={2}
      row={0}
      kind={if system.backup == :whole_house { "lit" } else { "bare" }}
      label="House"
    />
    <Block column={2} row={1} label="Main panel"/>
    <Block
      column={3}
      row={1}
      kind="inverter"
      label={if system.arrangement == :shared { "Shared inverter" } else { "Battery inverter" }}
    />
    <Block column={4} row={1} kind="battery" label="Battery"/>
  </svg>
}

view Block(column: Int, row: Int, label: Str, kind: Literal = "bare") {
  (x, y) = (x_of(column), y_of(row))
  words = label.words().list()

  <g class={kind}>
    <rect x={x - 41} y={y - 22} width="82" height="44" rx="7"/>
    for line, word in words key line {
      <text x={x} y={y + line * 16 - (words.size - 1) * 8}>{word}</text>
    }
  </g>
}
