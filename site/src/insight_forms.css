.insight-dialog { width: 38rem }
.needs-field { --gap: 0.375rem }
textarea { min-height: 3.75rem }
small { color: var(--muted-foreground); font-weight: 400 }
