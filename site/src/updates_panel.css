.updates { display: grid; gap: 0.6rem; align-content: start }
h2 { margin: 0; font-size: 1.05rem }
p { margin: 0 }
ul { display: grid; gap: 0.5rem; margin: 0; padding: 0; list-style: none }
li { display: flex; gap: 0.6rem; padding: 0.75rem; border: 1px solid var(--border); border-radius: var(--radius); overflow-wrap: anywhere }
li > :global(svg) { flex: none; margin-top: 0.15em; color: var(--primary-text) }
.new { border-color: color-mix(in oklab, var(--primary) 35%, transparent); background: color-mix(in oklab, var(--primary) 8%, var(--card)) }

/* In one column, updates go above the requests until they have been read. */
@media (width < 72rem) {
  .has-new { order: -1 }
  .has-new li:not(.new) { display: none }
}
