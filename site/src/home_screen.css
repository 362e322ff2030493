.home { width: 100%; max-width: 48rem; margin-inline: auto }
.sheet-of-paper h2 { font: 600 1.7rem/1.2 var(--font-heading) }
.actions { --gap: 1rem }
.past { margin-top: 1rem }
