.stars { font-size: 2.6rem; line-height: 1; letter-spacing: 0.1em; text-align: center; color: var(--gold) }
h2, .passengers { text-align: center }
.passengers { color: var(--ink) }
