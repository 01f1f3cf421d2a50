.portfolio { display: grid; grid-template-columns: repeat(auto-fill, minmax(min(12rem, 45%), 1fr)); gap: 1rem }
figure { margin: 0 }
figcaption { display: flex; align-items: center; min-height: 2rem; margin-top: 0.25rem; color: var(--foreground); font-weight: 500 }
figcaption span { flex: 1; overflow-wrap: anywhere }

.swatches { display: grid; grid-template-columns: repeat(4, 1fr); gap: 0.6rem; width: 100% }
.swatches.five { grid-template-columns: repeat(5, 1fr) }
.swatches label { position: relative; display: flex; flex-direction: column; align-items: center; gap: 0.25rem; font-size: 0.8rem; cursor: pointer }
.swatches label:has(:checked) :global(svg) { outline: 3px solid var(--primary); outline-offset: 1px }
.swatches label:has(:focus-visible) { text-decoration: underline }
