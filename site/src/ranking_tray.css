.tray { position: sticky; top: 1.5rem; padding: 1rem; --gap: 0.75rem }
h2 { margin: 0; font-size: 1.05rem }
ol { display: grid; gap: 0.5rem; margin: 0; padding-inline-start: 1.25rem }
.ranked { display: flex; flex: 1; align-items: center; gap: 0.6rem; min-width: 0; padding-block: 0.2rem }
.ranked > div { display: grid; flex: 1; overflow-wrap: anywhere }
.forecast { font-weight: 500 }
.primary { width: 100% }

/* With no room beside the timetable, the tray stays at the foot of the window while it's in use. */
@media (width < 72rem) {
  .tray { top: auto; bottom: calc(var(--look-bars) / 2 + 0.75rem); padding: 0.6rem; --gap: 0.5rem; box-shadow: 0 0 2rem #0004 }
  .unused, h2 { display: none }
  .ranked > div { display: flex; flex-wrap: wrap; align-items: baseline; column-gap: 0.4rem }
  .forecast { width: 100% }
}
