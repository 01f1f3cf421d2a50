.card { outline: none }
.news { outline: none; scroll-margin-top: 16rem }
.news:not(:has(p)) { position: absolute }
.news p { max-width: none }
.desk { display: grid; grid-template-columns: minmax(0, 1fr) minmax(0, 1.1fr); align-items: start; gap: 1.25rem }
.answers { row-gap: 0.4rem }
.patience { flex-basis: 100% }
.cutting { display: contents }
.pinned { display: none }

/* The full map is now below the card, so a compact one stays under the top bar while a counter's fields are in view. */
@media (width < 62rem) {
  .desk { grid-template-columns: minmax(0, 1fr) }
  .cutting { display: grid; gap: 0.9rem }
  .pinned { display: block; position: sticky; top: 3.25rem; z-index: 2; margin-inline: -0.6rem; padding-block: 0.4rem; border-bottom: 1px solid var(--border); background: var(--card) }

  /* So that the keyboard doesn't leave the focus under it. */
  :global(html:has(.cutting :focus)) { scroll-padding-top: 12rem }
}
