.details { width: min(820px, 100vw - 24px); max-width: none; padding-top: 0 }

/* The header stays in view as the details scroll, since it has the alarm. */
header { position: sticky; top: 0; display: flex; flex-wrap: wrap; align-items: center; gap: 8px 10px; padding-block: 16px 8px; background: inherit }
h2 { margin: 0 auto 0 0; font: 600 1.6rem var(--font-spoken) }

.standing { padding: 8px 12px; border-radius: 8px; background: var(--wash) }
.standing.out { background: var(--caution) }

h3 { margin: 16px 0 6px }
ul { display: grid; grid-template-columns: repeat(auto-fill, minmax(116px, 1fr)); gap: 10px; margin: 0; padding: 0; list-style: none }
li { display: grid; gap: 4px; align-content: start; margin: 0; font-size: .8rem; line-height: 1.25 }
