.exchange { display: grid; gap: 0.5rem }
.bubble { display: grid; gap: 0.3rem; padding: 0.8rem 1rem; border-radius: 1rem }
.question { background: var(--secondary); border-start-start-radius: 0.25rem }
.exchange .question { margin-inline-end: 2rem }
.answer { background: var(--card); border: 1px solid var(--border); border-start-end-radius: 0.25rem; margin-inline-start: 2rem }
.said-by { justify-content: space-between; color: var(--muted-foreground); font-size: 0.85rem }
p { margin: 0; max-width: none }
