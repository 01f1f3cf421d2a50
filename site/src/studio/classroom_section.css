.legend { display: flex; flex-wrap: wrap; gap: 0.35rem 1.25rem; font-size: 0.85rem }
.legend span::before { content: ""; display: inline-block; width: 0.7rem; height: 0.7rem; margin-inline-end: 0.4rem; border-radius: 2px; background: var(--verdict) }

.tallies { display: grid; grid-template-columns: fit-content(45%) 1fr; align-items: center; gap: 0.5rem 1.25rem; overflow-wrap: anywhere }
.tally { display: flex; height: 1.5rem; overflow: hidden; border-radius: 4px; background: var(--secondary) }
.tally > span { align-content: center; background: var(--verdict); color: var(--background); font-size: 0.8rem; font-weight: 600; text-align: center }

.class-choice { grid-template-columns: minmax(0, 1fr); max-width: 22rem }

/* Two addresses may differ only at their ends, so one is never cut short. */
.who { white-space: normal; overflow-wrap: anywhere }
.email { display: block }
