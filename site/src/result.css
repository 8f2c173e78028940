.tools { --gap: 8px }
.copy { background: var(--surface); border-color: var(--border) }

@media (max-width: 540px) {
  button { padding-inline: 8px; font-size: .85rem }
}
