.market { padding: 4px 10px; border-radius: 8px; background: var(--tint) }
.market.open { background: #f3d98f }
.market span { display: block }

.ledger.villages { gap: 6px }
.ledger.villages li { display: grid; grid-template-columns: 1fr auto; gap: 0 6px }
.standing { grid-column: 1 / -1; display: flex; gap: 8px }
.party { grid-column: 1 / -1 }
.party, .outlook { font-size: 0.8125rem }
.gain { font-weight: 700; color: var(--engine-green) }
.loss { font-weight: 700; color: var(--roof-red) }
button { min-width: 66px; height: 26px; min-height: 0 }
