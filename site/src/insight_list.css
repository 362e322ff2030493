.insight { flex: 1; min-width: 0; display: grid; grid-template-columns: 1fr auto auto; gap: 0.75rem 0; align-items: start; padding: 0.5rem 0.25rem }
.needs { margin: 0.1rem 0 0; font-size: 0.85rem; overflow-wrap: anywhere }
h3 { font-size: 1.1rem }
dl { grid-column: 1 / -1; display: grid; grid-template-columns: auto 1fr; gap: 0.4rem 0.75rem; margin: 0 }
dd { margin: 0 }
.in-view { position: sticky; top: 4.5rem }
