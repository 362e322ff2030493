.strength-nudge { color: var(--success); background: var(--success-soft) }
.strength-clue { color: var(--warning); background: var(--warning-soft) }
.strength-giveaway { color: var(--destructive); background: var(--destructive-soft) }
.dots { display: inline-flex; gap: 2px }
i { width: 7px; height: 7px; border: 1px solid; border-radius: 50% }
.filled { background: currentColor }
