.key-hint { display: inline-flex; opacity: .8 }
.key-hint :global(kbd) { background: none; color: inherit }
.key-hint :global(kbd kbd) { border: 1px solid color-mix(in srgb, currentColor 55%, transparent); box-shadow: none; font-size: .72rem }

@media (pointer: coarse), (max-width: 640px) {
  .key-hint { display: none }
}
