.directions { display: grid; gap: 4px; margin: 0; padding: 14px clamp(14px, 3vw, 28px); border-radius: 14px; background: var(--caution) }
.directions b { color: inherit }
.directions q { font: 600 1.35rem/1.2 var(--font-spoken) }

.tools { --gap: 8px }
.copy { background: var(--surface); border-color: var(--border) }

@media (max-width: 540px) {
  button { padding-inline: 8px; font-size: .85rem }
}
