.marks { display: flex; flex-basis: 100%; gap: 2px; min-width: 10rem }
span { flex: 1; height: 8px; border-radius: 4px; background: var(--verdict, var(--accent)) }
.current { background: var(--asked) }
