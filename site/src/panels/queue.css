.sweetness { width: 22px; border-radius: 50%; font-size: 0.75rem; line-height: 22px; text-align: center; color: #fff; background: var(--tag) }
