.tray { position: sticky; top: 1.5rem; padding: 1rem; --gap: 0.75rem }
h2 { margin: 0; font-size: 1.05rem }
ol { display: grid; gap: 0.5rem; margin: 0; padding-inline-start: 1.25rem }
.ranked { display: flex; flex: 1; align-items: center; gap: 0.6rem; min-width: 0; padding-block: 0.2rem }
.ranked > div { display: grid; flex: 1; overflow-wrap: anywhere }
.forecast { font-weight: 500 }
.sending { display: grid; gap: 0.5rem }
.sending label { display: flex; align-items: center; justify-content: space-between; gap: 0.5rem }
.sending select { width: auto }

/* With no room beside the timetable, the tray stays at the foot of the window while it's in use. */
@media (width < 72rem) {
  .tray { top: auto; bottom: calc(var(--look-bars) / 2 + 0.75rem); padding: 0.6rem; --gap: 0.5rem; box-shadow: 0 0 2rem #0004 }
  .unused, h2, .hint { display: none }
  .tray :global(ul) { gap: 0.25rem }
  .tray :global(li) { min-width: 0; padding-block: 0 }

  /* Each choice takes three short lines, however long its name is. */
  .ranked { padding-block: 0.1rem }
  .ranked > div { min-width: 0; font-size: 0.95rem; line-height: 1.2; white-space: nowrap }
  .ranked > div > * { overflow: hidden; text-overflow: ellipsis }
  .sending { grid-template-columns: auto 1fr; line-height: 1.2 }
}
