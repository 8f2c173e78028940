// What there is to see in the garage.
import ./parts { Battery, GarageWall, Inverter, Note, Pipe, SolarPipe, Spotlight, Tag }

pub view SharedBox() {
  <GarageWall/>
  <Spotlight x={254} y={36} width={152} height={222}/>
  <path class="cable" d="M170 238h140q20 0 20-20v-20"/>
  <SolarPipe x={330} length={90}/>
  <Battery x={74}/>
  <Inverter x={278} y={108}/>
  <Note x={330} y={286} words="both go into one box"/>
}

pub view TwoInverters() {
  <GarageWall/>
  <Battery x={32}/>
  for number in 1..=2 {
    x = 14 + number * 152
    <Spotlight x={x} y={56} width={136} height={124}/>
    <Inverter x={x + 16} y={72}/>
    <Note x={x + 68} y={200} words="box {number}"/>
  }
}

pub view BackupLight() {
  <GarageWall/>
  <Battery x={70}/>
  <path class="gaze" d="M140 136l116-72M140 168l116 20"/>
  <Spotlight x={94} y={136} width={52} height={32}/>
  <circle class="lamp" cx="108" cy="152" r="5"/>
  <path d="M119 152h17"/>
  <Spotlight x={246} y={60} width={200} height={130}/>
  <rect class="case" x="262" y="76" width="168" height="98" rx="9"/>
  <circle class="lamp" cx="292" cy="125" r="14"/>
  <text x="366" y="125" font-size="22">"BACKUP"</text>
  <Note x={346} y={208} words="lit or not"/>
}

pub view EssentialsPanel() {
  <GarageWall/>
  <Spotlight x={250} y={82} width={164} height={140}/>
  <Pipe x={136} y={18} down={40}/>
  <Pipe x={190} y={178} across={80}/>
  <rect class="metal" x="76" y="48" width="120" height="196" rx="4"/>
  <rect x="90" y="62" width="92" height="168" rx="2"/>
  <path d="M172 138v16"/>
  <Note x={136} y={286} words="main breaker panel"/>
  <rect class="metal" x="268" y="100" width="128" height="104" rx="4"/>
  <rect x="276" y="108" width="112" height="88" rx="2"/>
  <path d="M378 172v14"/>
  <rect class="case" x="284" y="118" width="96" height="44" rx="3"/>
  <text x="332" y="132" font-size="14">"ESSENTIAL"</text>
  <text x="332" y="149" font-size="14">"LOADS"</text>
}

pub view PipeFromCeiling() {
  <GarageWall/>
  <Spotlight x={186} y={22} width={108} height={122}/>
  <SolarPipe x={240} length={134}/>
  <Inverter x={188} y={152}/>
  <Note x={364} y={36} words="from the ceiling"/>
}

pub view HybridBadge() {
  <GarageWall/>
  <rect class="case" x="130" y="44" width="220" height="200" rx="18"/>
  <rect class="screen" x="185" y="68" width="110" height="50" rx="5"/>
  <Spotlight x={162} y={132} width={156} height={56}/>
  <text x="240" y="161" font-size="28">"HYBRID"</text>
  for slot in 0..7 { <path d="M{180 + slot * 20} 204v22"/> }
}
