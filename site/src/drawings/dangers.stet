// The three signs of a battery that's failing.
import ./parts { Note }

pub view Dangers() {
  <rect class="danger-wall" width="480" height="300"/>
  <rect class="concrete" y="256" width="480" height="44"/>
  <path
    class="smoke"
    d="M78 132c-4-14-26-14-24-34-20-12-10-42 12-38 2-28 44-32 52-8 26 0 30 34 8 42 2 20-22 20-24 38z"
  />
  <rect class="case" x="46" y="130" width="88" height="126" rx="11"/>
  <rect class="case" x="196" y="130" width="88" height="126" rx="11"/>
  <path class="symptom" d="M228 116q12-10 24 0M218 102q22-18 44 0M208 88q32-26 64 0"/>
  <text class="hiss" x="240" y="52" font-size="22">"ssss"</text>
  <path
    class="case"
    d="M360 130h56q9 0 13 10 24 53 0 106-4 10-13 10h-56q-9 0-13-10-24-53 0-106 4-10 13-10z"
  />
  <path d="M400 130l-7 12 9 7-6 12"/>
  <path class="symptom" d="M326 160q-12 33 0 66M450 160q12 33 0 66"/>
  for x in [90, 240, 388] {
    <path class="bolt" d="M{x + 4} 172l-16 24h10l-3 18 17-25h-10z"/>
  }
  <g class="large-notes">
    <Note x={90} y={278} words="smoke"/>
    <Note x={240} y={278} words="hissing"/>
    <Note x={388} y={278} words="swelling"/>
  </g>
}
