.confirm { width: min(580px, 100vw - 24px); max-width: none }
.confirm-buttons { flex-wrap: wrap; gap: 16px }
