form { max-width: none }
.halves { display: grid; grid-template-columns: repeat(auto-fit, minmax(min(26rem, 100%), 1fr)); align-items: start; gap: 1.25rem }
.pair { display: grid; grid-template-columns: 1fr 1fr; align-items: start; gap: 1rem }
.secret { border-style: dashed; background: var(--muted) }
h2 { display: flex; align-items: center; gap: 0.5rem }
