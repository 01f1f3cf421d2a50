.offer-row { display: grid; flex: 1; grid-template-columns: 7rem 1fr auto; align-items: start; gap: 1rem; min-width: 0; padding-block: 0.4rem }
.details { display: grid; gap: 0.2rem }
.details p { max-width: none; margin: 0 }
.side { display: grid; justify-items: end; gap: 0.25rem }
.needs, .rivals { display: flex; gap: 0.4rem; font-size: 0.9rem; color: var(--muted-foreground) }
.rivals { color: var(--destructive) }
p :global(svg) { flex: none; margin-top: 0.15rem }

@media (width < 40rem) {
  .offer-row { grid-template-columns: 1fr auto }
  .offer-row > :global(svg) { display: none }
}
