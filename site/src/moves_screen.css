.chain { max-width: 48rem }
h2 { margin: 0; font-size: 1.05rem }
ol { margin: 0.75rem 0 0; padding: 0; list-style: none }
li {
  position: relative;
  display: grid;
  grid-template-columns: 1fr 1fr auto 1fr;
  gap: 0.15rem 1rem;
  padding-block: 0.5rem;
  padding-inline-start: 1.5rem;
  overflow-wrap: anywhere;
}
.stop { display: grid; align-content: start }
.arrow { color: var(--primary-text) }

/* Each move has a dot, and a line down to the next one's. */
li::before, li:not(:last-child)::after { content: ""; position: absolute; box-sizing: border-box }
li::before { inset-inline-start: 0; top: 0.8rem; width: 0.75rem; height: 0.75rem; border: 2px solid var(--primary); border-radius: 50%; background: var(--primary) }
li:not(:last-child)::after { inset-inline-start: calc(0.375rem - 1px); top: 1.55rem; bottom: -0.8rem; width: 2px; background: var(--primary); opacity: 0.3 }
li.leaving::before { background: none }

@media (width < 40rem) {
  li { grid-template-columns: 1fr auto 1fr; column-gap: 0.5rem }
  strong { grid-column: 1 / -1 }
}
