.steps { display: grid; gap: 0.375rem }
.step {
  display: flex; align-items: center; gap: 0.75rem; width: auto; min-height: 2.9rem; padding: 0.5rem 0.9rem;
  border: 1px solid var(--border); border-radius: var(--radius); background: var(--card); cursor: pointer;
}
.step:hover { border-color: var(--input) }
.ticked { background: var(--success-soft) }
.title { flex: 1; min-width: 0; overflow-wrap: anywhere }
small { display: block; color: var(--muted-foreground) }
.toward { margin: 0; font-size: 0.85rem; overflow-wrap: anywhere }
