.card { align-content: start }
.summary { font-size: 1.05rem }
.costliest { display: grid; grid-template-columns: clamp(5rem, 28%, 9rem) 1fr; align-items: center; gap: 1rem }
h3 { margin-bottom: 0.25rem; color: var(--destructive) }

/* The figures get the room that they need, and a name gets the rest. Only the reader's own wraps. */
.standings :global(table) { width: 100%; min-width: 0; table-layout: auto }
.standings :global(:is(th, td)) { min-width: 0 }
.standings :global(:is(th, td):first-child) { width: 100%; max-width: 0 }
.standings :global(td:first-child) { overflow: hidden; text-overflow: ellipsis }
.standings strong { white-space: normal }
