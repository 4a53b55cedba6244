h2 { margin: 1.5rem 0 0.5rem; font-size: 1.05rem }
h2 > span { font-weight: 400 }

.day { margin: 0; padding: 0; list-style: none; border: 1px solid var(--border); border-radius: var(--radius); background: var(--card); overflow: hidden }
li {
  display: grid;
  grid-template: "time about room action" / 4.5rem minmax(0, 1fr) auto 9rem;
  gap: 0.5rem 1rem;
  align-items: center;
  padding: 0.75rem 1rem;
}
li + li { border-top: 1px solid var(--border) }
li.chosen { background: color-mix(in oklab, var(--primary) 7%, transparent) }
time { grid-area: time; font-weight: 600; font-variant-numeric: tabular-nums; white-space: nowrap; color: var(--primary-text) }
.about { grid-area: about; display: grid; overflow-wrap: anywhere }
.room { grid-area: room }
.action { grid-area: action; justify-self: end; display: grid; justify-items: end; gap: 0.3rem; max-width: 11rem; text-align: end }
button[aria-pressed=true] { background: var(--primary); color: var(--primary-foreground) }

@media (width < 40rem) {
  li { grid-template: "about time" "room action" / minmax(0, 1fr) auto }
  time { place-self: start end }
}
