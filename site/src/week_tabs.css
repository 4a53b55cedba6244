.weeks { display: grid; grid-template-columns: minmax(0, 1fr) auto auto; gap: 0.25rem; align-items: center }
