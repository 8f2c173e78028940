.route { display: flex; flex: 1 1 340px; gap: 10px; margin: 0; padding: 0 4px; list-style: none; font-size: .9rem }

li { display: flex; align-items: center; gap: 8px; margin: 0; color: var(--muted-foreground) }
li:not(:last-child) { flex: auto }
li:not(:last-child)::after { content: ""; flex: 1; border-top: 2px dotted var(--input) }
li.is-done::after { border-top: 2px solid var(--primary-text) }

.marker { display: grid; place-items: center; width: 30px; height: 30px; border: 1px solid var(--border); border-radius: 50%; background: var(--surface) }
.is-done .marker { border-color: var(--primary-text); color: var(--primary-text) }
.is-here { color: var(--foreground); font-weight: 700 }
.is-here .marker { border-color: var(--primary); background: var(--primary); color: var(--primary-foreground) }

@media (max-width: 540px) {
  .route, li { gap: 5px; font-size: .82rem }
  .marker { width: 26px; height: 26px }
}
