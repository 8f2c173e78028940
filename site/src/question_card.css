.question { overflow: hidden }

q { font-family: var(--font-spoken) }

/* This strip and the question keep their heights, so that the buttons stay under the pointer. */
.directions, .staying {
  display: flex;
  align-items: center;
  min-height: 52px;
  gap: 14px;
  margin: 0;
  padding: 2px 28px;
  line-height: 1.3;
}
.staying { border-bottom: 1px solid var(--border); color: var(--muted-foreground); font-size: .9rem }
.directions { background: var(--caution); font-size: 1.1rem }
.directions b { flex: none; color: inherit }

.script { padding: 18px 28px 14px }
.safety .script .eyebrow { color: light-dark(var(--alarm), #fca5a5) }
/* The reminder takes the eyebrow's place and its height, so that no button moves. */
.script .eyebrow { line-height: 1.125rem }
.safety .script .reminder { width: fit-content; padding-inline: 4px; border-radius: 2px; outline: 2px solid var(--alarm); background: var(--alarm); color: #fff; font-size: 1rem; letter-spacing: 0; text-transform: none }
h2 { min-height: 2lh; margin: 6px 0 0; font: 600 1.9rem/1.18 var(--font-spoken); letter-spacing: -.01em; text-wrap: pretty }

figure { display: grid; grid-template-columns: minmax(0, 5fr) minmax(0, 3fr); gap: 22px; margin: 0; padding: 0 28px }
figcaption { display: flex; flex-direction: column; gap: 6px; margin: 0; color: inherit }
.hint { font-size: 1.1rem; line-height: 1.35 }
figcaption small { display: flex; gap: 8px; margin-top: auto; line-height: 1.35 }
small { color: var(--muted-foreground); font-size: .8rem }

.answers { display: grid; grid-template-columns: repeat(3, 1fr); gap: 12px; padding: 18px 28px 0 }
.answers button { position: relative; flex-direction: column; gap: 0; height: 60px; border-radius: 10px; font-size: 1.15rem; line-height: 1.25 }
.corner { position: absolute; top: 7px; right: 8px; display: flex }
.answers small { color: inherit; font-weight: 400 }
.answer-yes, .answer-no { background: var(--primary); border-color: transparent; color: var(--primary-foreground) }
.answer-cant_tell { border: 2px solid var(--primary); background: var(--surface); color: var(--primary-text) }
.safety .answer-yes { background: var(--alarm); color: #fff }
.answers button:hover { filter: brightness(.93) }

footer { display: flex; align-items: center; justify-content: space-between; gap: 8px; padding: 10px 20px }

@media (max-width: 640px) {
  .directions, .staying { min-height: 64px; padding: 3px 14px; gap: 10px; line-height: 1.2 }
  .directions { font-size: 1rem }
  .script { padding: 10px 14px 8px }
  h2 { min-height: 3lh; margin-top: 2px; font-size: 1.35rem }
  figure { grid-template-columns: minmax(0, 1fr); gap: 6px; padding: 0 14px }
  figure > :global(svg) { max-width: 240px; margin-inline: auto }
  figcaption b, figcaption small { display: none }
  .hint { min-height: 2lh; font-size: .95rem; line-height: 1.25 }
  .answers { gap: 6px; padding: 8px 14px 0 }
  .answers button { height: 54px; min-width: 0; padding: 0; font-size: 1.05rem }
  .answers small { font-size: .72rem; line-height: 1.1; white-space: normal }
  footer { flex-wrap: wrap; gap: 0; padding: 2px 6px }
  footer button { padding-inline: 5px; font-size: .8rem }
}
