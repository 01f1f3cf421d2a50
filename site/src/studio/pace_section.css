.pace { --column-width: 17rem; align-items: start }
.stack { --gap: 0.75rem; min-width: 0 }
.stack > h2 { margin: 0; font-size: 1.15rem }
.choice { align-items: end }
.choice label { min-width: 6rem }

/* A class of 100 mustn't push the trainees far down the page. */
.not-begun { display: flex; flex-wrap: wrap; gap: 0.3rem; max-height: 9rem; margin: 0; padding: 0; overflow-y: auto; list-style: none }
.not-begun li { margin: 0; padding: 0.1rem 0.55rem; border-radius: 0.8rem; background: var(--secondary); font-size: 0.9rem }

/* This one doesn't scroll, so that nobody on it is missed. */
.lost-mail { display: block }
.lost-mail ul { columns: 22rem; column-gap: 2rem; margin: 0.25rem 0 0 }
.lost-mail li { margin: 0; break-inside: avoid }
