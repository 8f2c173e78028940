.wiring { display: block; width: 100%; max-width: 520px; margin-inline: auto; fill: none; stroke: currentColor; stroke-width: 1.5 }
path { stroke-width: 2.5 }
text { fill: #1d292e; stroke: none; font-size: 13.5px; font-weight: 600; text-anchor: middle; dominant-baseline: central }

.bare rect { fill: #fff }
.inverter rect { fill: #bfe0de }
.battery rect { fill: #a5e0b3 }
.lit rect { fill: #ffd968 }
.solar rect { fill: #24416b }
.solar text { fill: #fff }
