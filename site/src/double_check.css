.double-check { font-size: .9rem; font-weight: 600; white-space: nowrap }
