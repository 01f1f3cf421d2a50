figure { margin: 0 }
figcaption { display: grid; grid-template-columns: 3.5rem 1fr; align-items: center; gap: 0.75rem; margin: 0; color: var(--foreground) }
h3, .held { margin: 0 }
.held { font-size: 0.85rem }

.map { display: grid; grid-template-columns: auto repeat(6, minmax(0, 1fr)); align-items: center; gap: 0.5rem; font-size: 0.8rem }
.use { text-align: center }
.cell { display: grid; grid-template-columns: repeat(10, 1fr); gap: 1px; height: 2.2rem; overflow: hidden; border-radius: 4px }
.cell:hover { outline: 2px solid var(--foreground) }

.compact-map { display: grid; grid-template-columns: auto repeat(6, minmax(0, 1fr)); align-items: center; gap: 2px 3px; font-size: 0.62rem; line-height: 1.3 }
.compact-map span { white-space: nowrap }
.compact-use { justify-self: center }
.strip { display: grid; grid-template-columns: repeat(10, 1fr); gap: 1px; height: 0.9rem; overflow: hidden; border-radius: 2px }

i { print-color-adjust: exact; transition: background-color 150ms }
.free { background: light-dark(#ebe7de, #33312d) }
.shared { background: light-dark(#a5b4ee, #4d5a9c) }
.exclusive { background: light-dark(#26357c, #c3cdfb) }
.asked { background: var(--asked) }

/* The stripes tell it from the other bars without color. */
.overlap { background: repeating-linear-gradient(#cf2a2a 0 4px, #f6b1a9 4px 6px) }

.legend { display: flex; flex-wrap: wrap; gap: 0.35rem 1rem; font-size: 0.8rem }
.legend span { display: flex; align-items: center; gap: 0.35rem }
.legend i { width: 0.6rem; height: 1rem; border-radius: 2px }
.legend p { flex-basis: 100% }

@media (width < 38rem) {
  .map { grid-template-columns: repeat(6, minmax(0, 1fr)); gap: 0.15rem 0.25rem }
  .corner { display: none }
  .use { font-size: 0.62rem }
  .region { grid-column: 1 / -1; margin-top: 0.2rem }
  .cell { height: 1.2rem }
}

/* A use's name is wider than its column here, so every other one goes a line higher. */
@media (width < 30rem) {
  .compact-use { align-self: end }
  .compact-use:nth-child(even) { margin-bottom: 1.3em }
}
