/* The table's rows and cells, and a person's avatar, come from other files' views. So they're in :global. */

/* Anywhere but on a phone, what doesn't fit a column goes on more lines. */
@media (width >= 40rem) {
  .roster :global(td) { white-space: normal; overflow-wrap: anywhere }
  .roster :global(th button) { height: auto; white-space: normal; text-align: start }
  .person { display: flex }
  .name-and-mark { display: flex; flex-wrap: wrap; align-items: center; gap: 0.15rem 0.6rem }
}

/* A narrower window has cards in place of columns. The name gets whatever the others leave. */
@media print, (width > 48rem) {
  .roster :global(table) { min-width: 0 }
  .roster :global(:is(th, td):not(:first-child)) { padding-inline-start: 0.5rem }
  .roster :global(:is(th, td):not(:last-child)) { padding-inline-end: 0.5rem }
  .roster :global(th:has([data-column="turn"])) { width: 3.5rem }
  .roster :global(th:has([data-column="choice"])) { width: 17% }
  .roster :global(th:has([data-column="elsewhere"], [data-column="made_at"])) { width: 22% }
}

/* Beside the side bar, a tablet needs the room for the names. */
@media (48rem < width < 64rem) {
  .person :global(.avatar) { display: none }
}

/* On a phone, a person takes two lines at most, so what doesn't fit is cut short. */
@media (width < 40rem) {
  .roster :global(tr:has(.who)) {
    display: grid; grid-template: "turn who choice" "turn elsewhere elsewhere" / auto minmax(0, 1fr) auto;
    gap: 0; align-items: baseline; height: auto; padding-block: 0.4rem;
  }
  .roster :global(:is(.turn, .who, .choice, .wrap)) { display: flex; align-items: baseline; gap: 0.35rem; min-width: 0; width: 100%; margin: 0; padding-block: 0; white-space: nowrap }
  .roster :global(:is(.choice, .wrap))::before { flex: none; margin: 0; font-size: inherit }
  .roster :global(.who)::before, .roster :global(.wrap:has(.elsewhere:empty))::before { display: none }
  .roster :global(.turn) { grid-area: turn; padding-inline-end: 0.75rem }
  .roster :global(.who) { grid-area: who; font-weight: 600 }
  .roster :global(.choice) { grid-area: choice; padding-inline-start: 0.5rem }
  .roster :global(.wrap) { grid-area: elsewhere }
  .roster :global(:is(.choice, .wrap)) { font-size: 0.85em; color: var(--muted-foreground) }
  .person { min-width: 0 }
  .person :global(.avatar) { display: none }
  .name, .elsewhere { overflow: hidden; text-overflow: ellipsis }
  .name-and-mark { display: contents }
  .badge { flex: none }
}
