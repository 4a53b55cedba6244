.availability { display: grid; gap: 0.25rem; width: 6.75rem; font-size: 0.85em }
.bar { height: 0.3rem; border-radius: 1rem; background: var(--border); overflow: hidden }
.bar > div { height: 100%; background: var(--primary) }
.full { color: var(--muted-foreground) }
.full .bar > div { background: color-mix(in oklab, var(--muted-foreground) 55%, transparent) }

.staff-note { display: flex; gap: 0.35rem; margin: 0.2rem 0 0; font-size: 0.85em; color: var(--primary-text); overflow-wrap: anywhere }
.staff-note :global(svg) { flex: none; margin-top: 0.1em }
