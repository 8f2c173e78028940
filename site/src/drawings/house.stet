// A type at a glance: its house during an outage, with the lights that stay on.
import ../systems { System }

pub view House(system: System) {
  <svg viewBox="0 0 72 40" aria-hidden="true">
    <path class="walls" d="M7 19h36v19H7zM12 4h26l9 15H3z"/>
    if system.has_solar() {
      <path class="solar" d="M15 7.5h20l4.5 8h-29zM22 7.5l-1.5 8M28 7.5l1.5 8"/>
    }
    for window in 0..3 {
      is_lit = system.backup == :whole_house or (system.backup == :essentials and window == 0)
      <rect class="window" class.lit={is_lit} x={11 + window * 10} y="24" width="8" height="9"/>
    }
    if system.arrangement == :shared {
      <path class="wire" d="M42 10h10"/>
    } else if system.arrangement == :own {
      <path class="wire" d="M42 10h5"/>
      <rect class="inverter" x="47" y="5" width="9" height="10" rx="2"/>
    }
    left = if system.arrangement == :own { 59 } else { 52 }
    <path class="wire" d="M{left + 5} 15v6"/>
    <rect class="inverter" x={left} y="5" width="10" height="10" rx="2"/>
    <rect class="battery" x={left} y="21" width="10" height="17" rx="2"/>
  </svg>
}
