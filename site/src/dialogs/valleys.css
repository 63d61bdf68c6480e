.choices { display: grid; grid-template-columns: repeat(auto-fit, minmax(170px, 1fr)); gap: 16px }
.choices button { display: grid; gap: 4px; align-content: start; text-align: left; white-space: normal }
svg { width: 100%; height: auto; border-radius: 8px; stroke-linecap: round; stroke-linejoin: round; transition: scale 0.2s }
button:hover svg { scale: 1.04 }
b { font: 700 1.1rem var(--font-heading) }
small { color: var(--faded-ink) }
