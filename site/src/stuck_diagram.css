.box.stuck { border-color: var(--primary) }
.box.finish { border-color: var(--success-mark); background: var(--success-soft) }
small { color: var(--muted-foreground); font-size: 12px }
/* A name's height and font size have to match diagram_sizes.stet. */
a {
  flex: none; display: flex; align-items: center; gap: 5px; height: 24px; padding-inline: 9px;
  border-radius: 12px; background: var(--selected); color: var(--foreground); font-size: 13px; text-decoration: none;
}
a:hover .name { text-decoration: underline }
.finish a { background: var(--card) }
.box a.waiting { background: var(--primary); color: var(--primary-foreground) }
.name { flex: 1; overflow: hidden; white-space: nowrap; text-overflow: ellipsis }
.hints { font-size: 12px }
