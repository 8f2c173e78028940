/* The slip is a sheet of paper, so it stays light in dark mode. */
.slip {
  --ink: #1d292e;
  --pen: #1c3d8f;
  display: grid;
  grid-template-columns: minmax(0, 1fr);
  gap: 16px;
  padding: 34px clamp(16px, 4vw, 40px) 28px;
  /* The row of holes makes its top edge look torn from a pad. */
  background: radial-gradient(circle at 7px 0, var(--desk) 4px, transparent 4.5px) top / 14px 8px repeat-x, #fffdf4;
  box-shadow: 0 10px 18px -10px #0006;
  color: var(--ink);
  counter-reset: part;
}
p, ul { margin: 0 }

header { display: flex; flex-wrap: wrap; align-items: end; justify-content: space-between; gap: 8px; padding-bottom: 12px; border-bottom: 4px double var(--ink) }
h2 { margin: 0; font: 700 1.4rem/1.2 var(--font-spoken); letter-spacing: .03em; text-transform: uppercase }
.serial { display: grid; font: .85rem/1.35 var(--font-typed) }
.serial b { color: var(--alarm); font-size: 1.2rem }

.pair { display: grid; grid-template-columns: 2fr 3fr; gap: 10px 24px; align-items: end }
label { gap: 0 }
textarea { min-height: 0; padding: 3px 2px; border: 0; border-bottom: 1px solid var(--ink); border-radius: 0; background: none; box-shadow: none; color: var(--pen); font-family: var(--font-typed); resize: none }
small { color: var(--muted-foreground); font-size: .78rem; line-height: 1.35 }

h3 { margin: 0 0 10px; padding: 4px 10px; background: var(--ink); color: #fff; font-size: .78rem; letter-spacing: .1em; text-transform: uppercase; counter-increment: part }
h3::before { content: counter(part) " · " }

.conclusion { display: flex; align-items: center; justify-content: space-between; gap: 12px 24px }
.headline { font: 700 1.9rem/1.2 var(--font-spoken) }
.stamp { flex: none; padding: 6px 14px; border: 5px double; border-radius: 8px; color: var(--alarm); font: 700 1.35rem var(--font-typed); letter-spacing: .08em; text-transform: uppercase; rotate: -6deg }
.stamp.passed { color: #1b6e3c }

@media (prefers-reduced-motion: no-preference) {
  .stamp { animation: stamp .25s ease-in }
}
@keyframes stamp { from { scale: 1.6; opacity: 0 } }

.findings { display: grid; grid-template-columns: 2fr 3fr; gap: 10px 24px; margin-top: 14px }
.diagram { grid-area: 1 / 2 / 3; align-self: center }
.boxes { padding: 0; list-style: none }
.boxes li { display: flex; align-items: center; gap: 8px; margin: 1px 0 }
.box { flex: none; width: 16px; height: 16px; border: 1.5px solid var(--ink); color: var(--pen); font: 700 13px/14px var(--font-sans); text-align: center }
.is-established { font-weight: 700 }
.is-established .box::before { content: "✓"; font-size: 20px; line-height: 10px }
.is-possible .box::before { content: "?" }
.is-excluded .option { color: var(--muted-foreground); text-decoration: line-through }

.slip :global(.observations) { --row-background: transparent; border: 0; border-radius: 0; background: none; font-size: .9rem }
.slip :global(.observations :is(td, th)) { height: auto; padding-block: 4px }
.slip :global(.observations td:nth-child(3)) { color: var(--pen); font-family: var(--font-typed); font-weight: 700 }

/* A second look's answer wraps, so that it doesn't push its effect off the slip. */
@media screen and (min-width: 641px) {
  .slip :global(.observations :is(td, th)) { min-width: 0 }
  .slip :global(.observations td:nth-child(3)) { box-sizing: content-box; min-width: 11ch; white-space: normal }
}

.notes { padding-left: 22px }
.notes li { margin: 2px 0 }

@media screen and (max-width: 640px) {
  .pair, .findings { grid-template-columns: minmax(0, 1fr) }
  .diagram { grid-area: auto }
  .conclusion { flex-direction: column-reverse; align-items: start }
  .headline { font-size: 1.5rem }
  .stamp { margin-top: 8px; font-size: 1.1rem; rotate: -3deg }
}

/* The longest slip has to fit one sheet, even with a second look in every row. */
@media print {
  .slip { gap: 8px; line-height: 1.3; padding: 0 8px; background: none; box-shadow: none; print-color-adjust: exact }
  .slip :global(.observations :is(td, th)) { padding: 1px 4px; font-size: .72rem; line-height: 1.25 }
  .slip :global(.observations td:is(:nth-child(2), :nth-child(3))) { white-space: nowrap }
  header { padding-bottom: 6px }
  h3 { margin-bottom: 6px; padding-block: 2px }
  .headline { font-size: 1.6rem }
  .findings { row-gap: 6px; margin-top: 8px }
}
