// What there is to see outside.
import ./parts { Dial, Meter, Note, OutsideWall, Pipe, Spotlight, Tag }

pub view SolarLabel() {
  <OutsideWall/>
  <Meter x={80}/>
  <Spotlight x={226} y={70} width={190} height={128}/>
  <g class="tag red">
    <rect x="246" y="90" width="150" height="88" rx="5"/>
    <text x="321" y="122" font-size="30">"SOLAR"</text>
    <path class="small-print" d="M268 148h106M282 160h78"/>
  </g>
}

pub view Gateway() {
  <OutsideWall/>
  <Spotlight x={238} y={22} width={186} height={236}/>
  <Pipe x={160} y={160} across={100} thickness={18}/>
  <Meter x={66}/>
  <rect class="case" x="256" y="40" width="150" height="200" rx="12"/>
  <Tag x={331} y={100} words="GATEWAY" tone="black" size={18}/>
  <path d="M301 200h60M301 210h60M301 220h60"/>
}

pub view OutageWarning() {
  <OutsideWall/>
  <Meter x={80}/>
  <Spotlight x={228} y={44} width={186} height={182}/>
  <g class="tag yellow">
    <rect x="246" y="62" width="150" height="146" rx="5"/>
    <path class="solid" d="M321 76l40 68h-80z"/>
    <path class="bolt" d="M325 96l-16 25h10l-3 18 17-26h-10z"/>
    <text x="321" y="168" font-size="20">"STAYS LIVE"</text>
    <text x="321" y="190" font-size="11">"IN AN OUTAGE"</text>
  </g>
}

pub view BatteryBox() {
  <OutsideWall/>
  <Spotlight x={246} y={74} width={160} height={148}/>
  <Pipe x={180} y={168} across={90}/>
  <Meter x={86}/>
  <path d="M360 160l20-32" stroke-width="6"/>
  <circle class="handle" cx="382" cy="124" r="9"/>
  <rect class="metal" x="264" y="92" width="100" height="112" rx="5"/>
  <Tag x={314} y={130} words="BATTERY"/>
}

pub view SecondMeter() {
  <OutsideWall/>
  <Spotlight x={250} y={80} width={136} height={142}/>
  <Pipe x={190} y={168} across={80}/>
  <Meter x={96}/>
  <rect class="metal" x="268" y="98" width="100" height="106" rx="5"/>
  <Dial x={318} y={137} radius={25} reading="0886"/>
  <Tag x={318} y={186} words="GENERATION" size={10}/>
}

pub view RoofPanels() {
  <rect class="sky" width="480" height="300"/>
  <circle class="sun" cx="438" cy="40" r="22"/>
  <rect class="grass" y="272" width="480" height="28"/>
  <rect class="case" x="140" y="166" width="280" height="106"/>
  <path class="metal" d="M166 56h228l46 110H120z"/>
  <rect class="screen" x="260" y="202" width="40" height="70"/>
  <path class="glass" d="M172 196h56v42h-56zM200 196v42M332 196h56v42h-56zM360 196v42"/>
  <Spotlight x={172} y={66} width={216} height={90}/>
  for panel in 0..8 {
    <rect
      class="solar-panel"
      x={186 + panel % 4 * 47}
      y={79 + panel / 4 * 32}
      width="47"
      height="32"
    />
  }
  <path class="gaze" d="M74 196l90-70"/>
  <path d="M58 220v28l-9 24m9-24l9 24M58 228l-12 16M58 228l13 2-1-16" stroke-width="4"/>
  <circle class="case" cx="58" cy="208" r="11"/>
  <Note x={76} y={286} words="from the ground"/>
}
