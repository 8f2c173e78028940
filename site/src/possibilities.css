.possibilities { padding: 12px 16px }

header { display: flex; align-items: baseline; justify-content: space-between }
header p { margin: 0; color: var(--muted-foreground) }
header b { color: var(--foreground); font-size: 1.5rem }

.grid { display: grid; grid-template-columns: 58px repeat(3, minmax(0, 1fr)); gap: 6px; align-items: center }
.heading { font-size: .8rem; font-weight: 600; line-height: 1.2 }
.heading.column { text-align: center }
.heading.out { color: var(--muted-foreground); font-weight: 400; text-decoration: line-through }

.tile {
  display: grid;
  justify-content: center;
  justify-items: center;
  gap: 0;
  padding: 7px 0 2px;
  border: 1.5px solid color-mix(in srgb, var(--primary-text) 35%, transparent);
  border-radius: 9px;
  background: var(--wash);
  font-size: .8rem;
  transition: background-color .3s, border-color .3s;
}
.picture { display: flex; transition: opacity .3s, filter .3s }
.tile.out { border: 1.5px dashed var(--border); background: transparent; color: var(--muted-foreground) }
.tile.out b { font-weight: 400; text-decoration: line-through }
.tile.out .picture { opacity: .25; filter: grayscale(1) }
.tile.close { border-color: var(--muted-foreground); background: var(--caution); color: var(--foreground) }
.tile.close small { color: inherit; font-size: inherit; font-style: italic; font-weight: 600 }
.tile.named { border-color: var(--primary-text); box-shadow: 0 0 0 1.5px var(--primary-text) }
.tile:hover { border-color: var(--primary-text) }

.legend { margin: 10px 0 0; color: var(--muted-foreground); font-size: .8rem }

/* Without room at the side, the grid drops its pictures and sticks to the foot of the window. */
@media (max-width: 900px) {
  .possibilities { position: sticky; bottom: 0; z-index: 4; order: 1; margin: 0 -12px; padding: 6px 12px 8px; border-radius: 14px 14px 0 0; box-shadow: 0 -4px 14px #0002 }
  header b { font-size: 1rem }
  .grid { grid-template-columns: auto repeat(3, minmax(0, 1fr)); gap: 3px 5px }
  .heading { font-size: .75rem }
  .tile { min-height: 24px; padding: 0; align-content: center; border-radius: 6px }
  .picture, .legend { display: none }
}

/* In a short window, the pictures give up their room to the answers so far. */
@media (min-width: 901px) and (max-height: 620px) {
  .tile { padding-block: 4px }
  .picture, .legend { display: none }
}

/* A window this short has no room to spare. */
@media (max-height: 500px) {
  .possibilities { position: static }
}
