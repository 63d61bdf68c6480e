@import "stet/look";

@palette { color: #a63a25; gray: warm }

:root {
  --font-heading: "Iowan Old Style", "Palatino Linotype", Palatino, Georgia, "Liberation Serif", serif;
  --paper: #f6edd8;
  --ink: #3a2c1e;
  --faded-ink: #6f5c45;
}

body { background: var(--paper); color: var(--ink) }

/* Each season gives the land its own colors. */
.season-cool { --grass: #b2cb7c; --lush: #a9c573; --flowers: #fffbe8; --blossom: #68a050; --river-width: 60px }
.season-dry { --grass: #cbcd85; --lush: #c2c77b; --flowers: #f3e07a; --blossom: #b0ab4a; --river-width: 55px }
.season-hot { --grass: #dac888; --lush: #d2c27d; --flowers: #e2793f; --blossom: #e2532f; --river-width: 51px }
.season-rainy { --grass: #92bf7e; --lush: #87b876; --flowers: #f4c4dc; --blossom: #57a565; --river-width: 69px }

.valley { stroke-linecap: round; stroke-linejoin: round }

@media (prefers-reduced-motion: reduce) {
  * { animation: none !important; transition: none !important }
}
