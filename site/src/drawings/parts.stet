// The pieces that the drawings are made of, on a sheet that's 480 by 300. Unless a piece says
// otherwise, x and y are its top left corner.

pub view OutsideWall() {
  <rect class="wall" width="480" height="300"/>
  for y in 26..272 by 27 { <path class="seam" d="M0 {y}h480"/> }
  <rect class="grass" y="272" width="480" height="28"/>
  <path class="tuft" d="M24 274l-4-12m9 12v-16m5 16l5-11M444 274l-4-10m9 10l1-15m4 15l5-10"/>
}

pub view GarageWall() {
  <rect class="garage-wall" width="480" height="300"/>
  for row in 0..6 {
    y = 18 + row * 42
    <path class="seam" d="M0 {y}h480"/>
    for x in (20 + row % 2 * 44)..480 by 88 { <path class="seam" d="M{x} {y}v42"/> }
  }
  <path class="concrete" d="M0 0h480v18H0zM0 270h480v30H0z"/>
}

// A pipe that runs from x and y, first across and then down.
pub view Pipe(x: Int, y: Int, across: Int = 0, down: Int = 0, thickness: Int = 7) {
  <path stroke-width={thickness + 4} d="M{x} {y}h{across}v{down}" class="pipe-edge"/>
  <path stroke-width={thickness} d="M{x} {y}h{across}v{down}" class="pipe"/>
}

// Words on a colored plate, centered on x and y.
pub view Tag(x: Int, y: Int, words: Str, tone: Literal = "white", size: Int = 13) {
  width = words.size * size * 3 / 4 + size

  <g class="tag {tone}">
    <rect x={x - width / 2} y={y - size} width={width} height={size * 2} rx="3"/>
    <text x={x} y={y} font-size={size}>{words}</text>
  </g>
}

// A name for something in the drawing, which the caller won't find written on it.
pub view Note(x: Int, y: Int, words: Str) {
  <text class="note" x={x} y={y}>{words}</text>
}

// Marks the thing to look for. Draw it first, since it goes behind.
pub view Spotlight(x: Int, y: Int, width: Int, height: Int) {
  <rect class="spotlight" x={x} y={y} width={width} height={height} rx="16"/>
}

// A meter's round face, centered on x and y.
pub view Dial(x: Int, y: Int, radius: Int, reading: Str) {
  <circle class="case" cx={x} cy={y} r={radius + 5}/>
  <circle class="glass" cx={x} cy={y} r={radius}/>
  <Tag x={x} y={y} words={reading} tone="black" size={radius * 3 / 10}/>
}

pub view Meter(x: Int) {
  <Pipe x={x + 50} y={0} down={272}/>
  <rect class="metal" x={x} y="64" width="100" height="140" rx="6"/>
  <Dial x={x + 50} y={120} radius={35} reading="04172"/>
  <path d="M{x} 180h100"/>
  <Note x={x + 50} y={286} words="main meter"/>
}

pub view Battery(x: Int) {
  <rect class="case" x={x} y="124" width="100" height="146" rx="12"/>
  <path d="M{x} 254h100"/>
  <path class="bolt" d="M{x + 54} 182l-16 24h10l-3 18 17-25h-10z"/>
  <Note x={x + 50} y={286} words="battery"/>
}

pub view Inverter(x: Int, y: Int) {
  <rect class="case" x={x} y={y} width="104" height="92" rx="9"/>
  <rect class="screen" x={x + 26} y={y + 14} width="52" height="24" rx="3"/>
  for slot in 0..7 { <path d="M{x + 22 + slot * 10} {y + 72}v10"/> }
}

pub view SolarPipe(x: Int, length: Int) {
  <Pipe x={x} y={18} down={length}/>
  <path class="band" d="M{x} 26v7M{x} {length + 2}v7"/>
  <Tag x={x} y={18 + length / 2} words="SOLAR" tone="red" size={12}/>
}
