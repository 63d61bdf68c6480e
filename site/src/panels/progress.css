ul { display: grid; gap: 6px; padding: 0; list-style: none }
.goal { display: grid; grid-template-columns: auto 1fr auto; gap: 2px 8px; margin: 0; white-space: nowrap }
.star { grid-row: span 2; font-size: 1.5rem; line-height: 1.1; color: #3a2c1e26; transition: color 0.5s }
.figure { color: var(--faded-ink); font-variant-numeric: tabular-nums }
.figure b { color: var(--ink) }
.bar { grid-column: 2 / -1; height: 5px; border-radius: 3px; background: #3a2c1e1a }
.bar i { display: block; height: 100%; border-radius: 3px; background: var(--engine-green); transition: width 0.6s }
.met .star { color: var(--gold) }
.met .bar i { background: var(--gold) }
