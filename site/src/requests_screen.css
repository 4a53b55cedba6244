.request { padding: 0; overflow: hidden }
.request > hgroup { margin: 0; padding: 0.9rem 1.1rem; background: var(--muted) }
.placed > hgroup { background: color-mix(in oklab, var(--success) 12%, var(--card)) }
h2 { margin: 0; font-size: 1.15rem; overflow-wrap: anywhere }
.past-heading { margin-top: 1rem; font-size: 1.05rem }
.past > li { display: grid; gap: 0 }

ol { margin: 0; padding: 0; list-style: none }
ol > li, .notice, footer { margin: 0; padding: 0.7rem 1.1rem; border-top: 1px solid var(--border) }
ol > li { display: flex; align-items: center; gap: 0.75rem }
footer { flex-wrap: nowrap }
.notice label { display: flex; align-items: center; gap: 0.75rem }
.notice select { width: auto }
.about { display: grid; flex: 1; min-width: 0; overflow-wrap: anywhere }
.standing { display: grid; justify-items: end; gap: 0.2rem }
.link { font-size: 0.85em }
.passed strong { font-weight: 500; color: var(--muted-foreground) }
.passed .rank { background: var(--muted); color: var(--muted-foreground) }

@media (width < 40rem) {
  ol > li { display: grid; grid-template-columns: auto minmax(0, 1fr); align-items: start; row-gap: 0.4rem }
  .standing { grid-column: 2; display: flex; flex-wrap: wrap; align-items: center; justify-content: space-between }
}
