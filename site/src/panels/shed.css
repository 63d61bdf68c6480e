svg { width: 100% }
.stock { stroke: #3a2c1e22; stroke-width: 1.3; transition: stroke 0.3s }
.stock.spare { stroke: var(--ink) }

.tally { display: flex; justify-content: space-between }
.tally b { font: 700 1.25rem var(--font-heading) }

.gang { display: grid; grid-template-columns: 1fr 1fr; gap: 8px }
.allowance { padding: 8px 10px 5px; border-radius: 8px; background: var(--tint) }
.pips { display: flex; gap: 4px; margin-bottom: 3px }
.pips i { flex: 1; height: 6px; border-radius: 3px; background: #3a2c1e22; transition: background 0.3s }
.pips .unspent { background: var(--engine-green) }
