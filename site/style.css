@import "stet/look";

@palette { color: #a63a25; gray: warm }

:root {
  --font-heading: "Iowan Old Style", "Palatino Linotype", Palatino, Georgia, "Liberation Serif", serif;
  --paper: #f6edd8;
  --ink: #3a2c1e;
  --faded-ink: #6f5c45;
  --tint: #ece0c4;
  --engine-green: #14604f;
  --roof-red: #a63a25;
  --gold: #c98a12;
}

html, body, .page, dialog { background: var(--paper); color: var(--ink) }
button:not(.primary, .ghost, .plain, th *) { background: var(--tint); color: var(--ink) }
button:not(.primary, .plain):enabled:hover { background: #e2d2ac }
h1, h2, p, ol, ul { margin: 0 }
h1, h2 { font-family: var(--font-heading) }

/* The map is as wide as it can be while the controls below it stay in the window. */
.page {
  display: grid;
  grid-template-columns: minmax(0, max(640px, (100dvh - 150px) * 1.5)) 290px;
  gap: 10px 24px;
  place-content: start center;
  padding: 10px 20px;
  --background: var(--paper);
  --card: var(--paper);
  --popover: var(--paper);
  --border: #3a2c1e26;
}

.masthead { grid-column: 1 / -1; display: flex; flex-wrap: wrap; gap: 6px 24px; align-items: center; justify-content: space-between }
.masthead h1 { font-size: 1.6rem; font-style: italic; color: var(--roof-red) }

aside { display: grid; gap: 16px; align-content: start; font-size: 0.875rem }
aside section { display: grid; gap: 7px; align-content: start }
aside h2 { padding-bottom: 2px; border-bottom: 3px double #3a2c1e44; font-size: 1.1rem }
.aside-note { color: var(--faded-ink) }

.ledger { display: grid; gap: 4px; padding: 0; list-style: none }
.ledger:empty { display: none }
.ledger li { display: flex; gap: 8px; align-items: center; margin: 0 }
.ledger em { margin-left: auto; white-space: nowrap; color: var(--engine-green) }
.ledger em.trouble { color: var(--roof-red) }

dialog { width: min(680px, 100vw - 20px); max-width: none }
dialog > * + * { margin-top: 12px }
dialog .accounts :is(th, td) { height: auto; padding: 4px 2px }
dialog h2 { outline: none; font-size: 1.6rem; font-style: italic; color: var(--roof-red) }

/* Toasts keep clear of the button that runs the engine. */
.toasts { max-width: 300px }

@media (max-width: 1000px) {
  .toasts { --toasts-inset: 10px 10px auto auto }
  .page { grid-template-columns: minmax(0, 1fr); padding-inline: 10px }
  aside { grid-template-columns: repeat(auto-fit, minmax(260px, 1fr)) }
}

/* Each season gives the land its own colors. */
.season-cool { --grass: #b2cb7c; --lush: #a9c573; --flowers: #fffbe8; --blossom: #68a050; --river-width: 60px }
.season-dry { --grass: #cbcd85; --lush: #c2c77b; --flowers: #f3e07a; --blossom: #b0ab4a; --river-width: 55px }
.season-hot { --grass: #dac888; --lush: #d2c27d; --flowers: #e2793f; --blossom: #e2532f; --river-width: 51px }
.season-rainy { --grass: #92bf7e; --lush: #87b876; --flowers: #f4c4dc; --blossom: #57a565; --river-width: 69px }

/* Cut cane has the same colors on the map and in the queue. */
.fresh { --tag: #27753a; --cane: #ecd35f }
.stale { --tag: #ad650c; --cane: #d6a955 }
.very_stale { --tag: #b3301f; --cane: #a08463 }

@media (prefers-reduced-motion: reduce) {
  * { animation: none !important; transition: none !important }
}
