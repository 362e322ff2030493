.diagram { border: 1px solid var(--border); border-radius: var(--radius); overflow: hidden }
.diagram :global(.zoomable-frame) { background: radial-gradient(var(--border) 1px, transparent 1px) 0 0 / 16px 16px var(--muted) }
svg { display: block; width: 100%; height: auto }
.arrow { fill: none; stroke: var(--input); stroke-width: 1.5; marker-end: url(#arrowhead) }
marker { fill: var(--input) }

/* Sizes in a box are in pixels, and have to match diagram_sizes.stet, which works out its height. */
svg :global(.box) {
  display: flex; flex-direction: column; justify-content: center; gap: 3px; height: 100%; padding: 8px 12px;
  border: 1.5px solid var(--input); border-radius: 10px; background: var(--card);
  font-size: 14px; line-height: 19px; overflow-wrap: anywhere;
}
strong { overflow: hidden }
