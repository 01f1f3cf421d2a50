.scoreboard { display: flex; flex-wrap: wrap; align-items: end; justify-content: space-between; gap: 1rem 2rem }
.totals { display: flex; flex-wrap: wrap; gap: 0.5rem clamp(1.25rem, 4vw, 2.75rem); margin: 0 }
.totals > div { display: block }
dt { font-size: 0.85rem; color: var(--muted-foreground) }
dd { margin: 0; font: 700 1.75rem / 1.2 var(--font-heading) }
