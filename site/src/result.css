.tools { --gap: 8px }
.copy { background: var(--surface); border-color: var(--border) }
