.letterhead { display: grid; grid-template-columns: clamp(6rem, 30%, 9rem) 1fr; align-items: center; gap: 1rem }
.letterhead > div { display: grid; gap: 0.3rem }
.letterhead > div > * { margin: 0 }
h2 { font-size: 1.6rem; line-height: 1.15 }
.fee { font-size: 1.5rem }
.pitch { font: italic 1.15rem / 1.45 var(--font-heading); white-space: pre-line }

.terms { display: grid; grid-template-columns: auto 1fr; align-items: baseline; gap: 0.4rem 1.25rem; margin: 0; padding-block: 0.9rem; border-block: 1px solid var(--border) }
.terms dt { color: var(--muted-foreground) }
.terms dd { margin: 0; font-weight: 500 }
.terms dd::first-letter { text-transform: uppercase }

.blockers { display: grid; gap: 0.5rem; margin: 0; padding: 0.7rem 0.9rem; border-radius: var(--radius); background: var(--destructive-soft); color: var(--destructive) }
.blockers li { display: flex; gap: 0.5rem; margin: 0 }
.blockers :global(svg) { flex: none; margin-top: 0.2rem }
