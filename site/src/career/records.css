.maps { display: grid; grid-template-columns: repeat(auto-fill, minmax(min(34rem, 100%), 1fr)); gap: 1.25rem }

.history { margin: 0; padding: 0 }
.episode { display: grid; grid-template: auto 1fr / 6rem 1fr 10rem; align-items: start; gap: 0.35rem 1.25rem; margin: 0; padding-block: 1.1rem }
.episode + .episode { border-top: 1px solid var(--border) }
.episode > :global(svg), .result { grid-row: span 2 }
.result { display: grid; justify-items: end }
.verdict { font-size: 0.9rem; font-weight: 600; color: var(--verdict) }
.account { display: grid; gap: 0.45rem }
.account p { max-width: none; margin: 0 }

.lesson { display: flex; gap: 0.5rem; padding: 0.7rem 0.9rem; border-radius: var(--radius); background: var(--warning-soft); white-space: pre-line }
.lesson :global(svg) { flex: none; margin-top: 0.2rem; color: var(--warning) }

@media (width < 40rem) {
  .episode { grid-template: none / 4rem 1fr; column-gap: 0.75rem }
  .result { display: flex; grid-row: auto; align-items: baseline; gap: 0.5rem }
  .account { grid-column: 1 / -1 }
}
