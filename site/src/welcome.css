main {
  display: grid;
  grid-template-columns: repeat(auto-fit, minmax(min(22rem, 100%), 1fr));
  gap: 2.5rem 4rem;
  align-content: center;
  align-items: center;
  max-width: 66rem;
  min-height: 100dvh;
  margin-inline: auto;
  padding: 2rem 1.25rem;
}

h1 { font-size: clamp(2.2rem, 5vw, 3.2rem); line-height: 1.1 }
.lead { font-size: 1.15rem; color: var(--muted-foreground) }
ol { display: grid; gap: 0.4rem; padding-inline-start: 1.25rem }

.prints { display: grid; grid-template-columns: repeat(3, 1fr); gap: 0.5rem; margin-bottom: 1rem }
.prints :global(svg) { border: 5px solid white; box-shadow: 0 3px 12px #0003; rotate: -3deg }
.prints :global(svg:nth-child(2)) { rotate: 2deg; translate: 0 -0.5rem }
