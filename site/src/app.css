.page { --gutter: 24px; max-width: 1280px; margin: 0 auto; padding: 0 var(--gutter) 24px }

/* The bar stays in view, so that the alarm is always one click away. */
.top-bar {
  position: sticky;
  top: 0;
  z-index: 5;
  display: flex;
  align-items: center;
  gap: 10px;
  margin-inline: calc(-1 * var(--gutter));
  padding: 12px var(--gutter);
  background: var(--desk);
}
hgroup { margin-right: auto }
hgroup h1 { margin: 0; font-size: 1.15rem; line-height: 1.2 }
hgroup p { margin: 0; font-size: .85rem }

/* An open dialog has its own alarm, and the one behind it can't be pressed. */
.page:has(:global(dialog)) .top-bar :global(.alarm) { visibility: hidden }

main { display: grid; grid-template-columns: minmax(0, 1fr) 400px; gap: 20px; align-items: start }
main.alone { grid-template-columns: minmax(0, 820px); justify-content: center }
.stage, aside { display: grid; grid-template-columns: minmax(0, 1fr); gap: 12px }
.above { display: flex; flex-wrap: wrap; align-items: center; justify-content: end; gap: 4px 28px }
aside { position: sticky; top: 66px; grid-template-rows: auto minmax(0, 1fr); max-height: calc(100dvh - 90px) }

.alert { margin-bottom: 12px }

/* In a window this short, even the small grid would leave no room for the answers so far. */
@media screen and (max-height: 460px) {
  aside { position: static; max-height: none }
}

@media screen and (max-width: 1100px) {
  main { grid-template-columns: minmax(0, 1fr) 350px }
}

@media screen and (max-width: 900px) {
  .page { --gutter: 12px; padding-bottom: 0 }
  main { display: flex; flex-direction: column; align-items: stretch; gap: 12px }
  aside { display: contents }
}

@media screen and (max-width: 795px) {
  hgroup p { display: none }
}

@media screen and (max-width: 540px) {
  .top-bar { gap: 6px; padding-block: 8px }
  .top-bar :global(button) { padding-inline: 9px; font-size: .85rem }
  .top-bar img { width: 26px; margin-right: auto }
  hgroup { position: absolute; clip-path: inset(50%) }
  .stage { gap: 8px }
}

@media screen and (max-width: 374px) {
  .top-bar img { display: none }
  .top-bar :global(button) { padding-inline: 7px }
  .top-bar :global(.alarm) { flex: 1; white-space: normal; line-height: 1.1 }
}

@media print {
  .page { padding: 0 }
  main { display: block }
}
