.note { display: flex; gap: 0.75rem; padding: 0.8rem 1rem; border-radius: var(--radius); background: var(--selected) }
.note p { white-space: pre-line }

/* The standings need at least a phone's width. */
.columns { --column-width: 24rem }
