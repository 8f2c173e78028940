@import "stet/look";

@palette { color: #17565c; gray: warm }

:root {
  --font-size: 15px;
  --font-spoken: Charter, "Iowan Old Style", Georgia, "Liberation Serif", serif;
  --font-typed: ui-monospace, Menlo, Consolas, "Liberation Mono", monospace;
  --desk: light-dark(#f1eee7, #151718);
  --surface: light-dark(#fff, #202426);
  --wash: light-dark(#e4f0ef, #1b3538);
  --caution: light-dark(#fff3cf, #40350f);
  --alarm: #b91c1c;
}

html, body { background: var(--desk) }

/* The page takes the focus when a focused button goes, but it isn't a control. */
[tabindex="-1"]:focus { outline: none }

/* A control that takes the focus is scrolled clear of the bars that stay in view. */
html:has(.stage :focus, .log :focus) { scroll-padding-top: 76px }

@media (max-width: 900px) and (min-height: 501px) {
  html:has(.stage :focus, .log :focus) { scroll-padding-bottom: 144px }
}

.panel {
  background: var(--surface);
  border: 1px solid var(--border);
  border-radius: 14px;
}

.eyebrow {
  margin: 0;
  color: var(--muted-foreground);
  font-size: .75rem;
  font-weight: 700;
  letter-spacing: .08em;
  text-transform: uppercase;
}

/* A printout has the slip and nothing else. */
@media print {
  :root { --desk: #fff; --font-size: 13px }
  .screen-only { display: none !important }
}
