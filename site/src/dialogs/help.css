p { color: var(--ink) }
b { font: 700 1.05rem var(--font-heading) }

.examples { display: flex; justify-content: space-around; padding: 6px 10px; border-radius: 10px; background: var(--grass) }
figure { flex: 0 1 130px; margin: 0 }
svg { width: 100%; stroke-linecap: round }
figcaption { margin: 0; font: italic 1rem var(--font-heading); text-align: center; color: var(--ink) }
