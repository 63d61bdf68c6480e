.year { flex: 0 1 340px }
.date { font: 0.95rem var(--font-heading); color: var(--faded-ink) }
.date b { font-size: 1.1rem; color: var(--ink) }

.seasons { display: flex; gap: 6px; margin-top: 3px }
.days { flex: 1; display: flex; gap: 2px }
i { flex: 1; height: 9px; border-radius: 2px; background: var(--lush) }
i.past { background: color-mix(in srgb, var(--lush) 45%, var(--ink)) }
i.today { background: var(--roof-red); scale: 1 1.5 }
