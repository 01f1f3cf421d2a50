.card { align-content: start }
.summary { font-size: 1.05rem }
.costliest { display: grid; grid-template-columns: clamp(5rem, 28%, 9rem) 1fr; align-items: center; gap: 1rem }
h3 { margin-bottom: 0.25rem; color: var(--destructive) }
