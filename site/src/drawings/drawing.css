/* The drawings keep their colors in dark mode, since the questions name those colors. */
svg {
  --ink: #26343a;
  --red: #c92f2a;
  display: block;
  width: 100%;
  border-radius: 10px;
  fill: none;
  stroke: var(--ink);
  stroke-width: 2;
  stroke-linecap: round;
  stroke-linejoin: round;
  font-family: Arial, "Liberation Sans", sans-serif;
}

svg :global(text) { fill: var(--ink); stroke: none; font-weight: 700; text-anchor: middle; dominant-baseline: central }
svg :global(.note) { font: italic 16px var(--font-spoken) }
svg :global(.large-notes .note) { font-size: 22px }

svg :global(.wall) { fill: #f4ecdc; stroke: none }
svg :global(.garage-wall) { fill: #e9ecec; stroke: none }
svg :global(.danger-wall) { fill: #fbe9e4; stroke: none }
svg :global(.sky) { fill: #dff0f7; stroke: none }
svg :global(.sun) { fill: #ffc83d; stroke: none }
svg :global(.grass) { fill: #bfd8a8; stroke: none }
svg :global(.concrete) { fill: #d2d2cc; stroke: none }
svg :global(.tuft) { stroke: #8fb573 }
svg :global(.seam) { stroke: #0001 }

svg :global(.case) { fill: #fff }
svg :global(.metal) { fill: #c3ccd0 }
svg :global(.glass) { fill: #dff0f7 }
svg :global(.screen) { fill: #8fc7c4 }
svg :global(.solid) { fill: var(--ink) }
svg :global(.bolt) { fill: #ffc83d }
svg :global(.lamp) { fill: #56c271 }
svg :global(.handle) { fill: var(--red) }
svg :global(.smoke) { fill: #9aa3a8 }
svg :global(.solar-panel) { fill: #24416b; stroke: #dff0f7 }
svg :global(.pipe-edge) { stroke-linecap: butt }
svg :global(.pipe) { stroke: #c3ccd0; stroke-linecap: butt }
svg :global(.band) { stroke: var(--red); stroke-width: 7; stroke-linecap: butt }
svg :global(.cable) { stroke-width: 8 }

svg :global(.tag.white rect) { fill: #fff }
svg :global(.tag.yellow rect) { fill: #ffd633 }
svg :global(.tag.red rect) { fill: var(--red) }
svg :global(.tag.black rect) { fill: var(--ink) }
svg :global(.tag:is(.red, .black) text) { fill: #fff }
svg :global(.small-print) { stroke: #fff9; stroke-width: 4 }

svg :global(.spotlight) { fill: #ffe9a8; stroke: #c97a00; stroke-width: 2.5; stroke-dasharray: 7 7 }
svg :global(.gaze) { stroke: #c97a00; stroke-width: 2.5; stroke-dasharray: 1 7 }
svg :global(.symptom) { stroke: var(--red); stroke-width: 4 }
svg :global(.hiss) { fill: var(--red); font-style: italic }
