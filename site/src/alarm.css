.alarm { background: var(--alarm); border-color: var(--alarm); color: #fff; font-weight: 600 }
.alarm:hover { background: #991b1b }
