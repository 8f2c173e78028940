svg { width: 72px; fill: none; stroke: currentColor; stroke-width: 1.3; stroke-linejoin: round }
.walls { fill: var(--surface) }
.solar { fill: light-dark(#24416b, #6d9be0); stroke: var(--surface); stroke-width: 1 }
.window { fill: #58666c; stroke: none }
.window.lit { fill: #ffc11f }
.inverter { fill: #8fc7c4 }
.battery { fill: #56c271 }
