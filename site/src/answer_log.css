.log { display: flex; flex-direction: column; min-height: 0; padding: 14px 16px 10px }
p { margin: 8px 0 4px; font-size: .9rem }

/* A reversed column stays scrolled to its end, where the latest answer is. */
.scroller { display: flex; flex-direction: column-reverse; margin: 6px -8px 0; overflow-y: auto }
ul { margin: 0; padding: 0; list-style: none }
li { display: flex; align-items: center; justify-content: space-between; gap: 8px; margin: 0; padding: 4px 8px; border-radius: 8px }
.subject { font-size: .85rem; line-height: 1.2 }
.clashing { background: var(--caution) }
mark { background: none; color: inherit; font-weight: 700 }

.choices { display: flex; flex: none; padding: 2px; border-radius: 7px; background: var(--desk) }
.choices button { padding: 3px 8px; border-radius: 5px; color: var(--muted-foreground); font-size: .8rem; white-space: nowrap }
.choices [aria-pressed="true"] { background: var(--primary); color: var(--primary-foreground) }

@media (pointer: coarse) {
  .choices button { padding-block: 9px }
}
