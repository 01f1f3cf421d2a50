@import "stet/look";

/* The build works out the page's colors from this one. `stet doc PAGE-PARTS.look` has the other settings, and the classes. */
@palette { color: #34479c; gray: warm }

:root {
  --font-size: 15px;
  --font-heading: "Iowan Old Style", "Palatino Linotype", Charter, Georgia, "Liberation Serif", serif;
  --background: light-dark(#fdfbf6, #171614);
  --asked: #f0b429;
}

h2, h3 { font-family: var(--font-heading) }
h1 { font-size: 2rem }
h2 { font-size: 1.4rem }
h3 { font-size: 1.15rem }

.sign-in { width: 100%; max-width: 24rem; margin-inline: auto }
.signed-out { visibility: hidden }
.sign-in-again { width: 26rem; border: 0; background: none; box-shadow: none }
.sign-in-again[open] { display: grid; gap: 1rem }
.sign-in-again > .row { order: -1 }
.sign-in-again::backdrop { background: var(--background) }

.account-link { display: flex; align-items: center; gap: 0.5rem; color: inherit; text-decoration: none }
.account-link .wide-only { max-width: 9rem; overflow: hidden; text-overflow: ellipsis; white-space: nowrap }
.back { display: inline-flex; align-items: center; gap: 0.3rem; color: var(--muted-foreground); text-decoration: none }
.back:hover { color: var(--foreground) }

/* Whatever people type may be one long word. */
h1, h2, h3, p, dd, li, label, small, strong { overflow-wrap: anywhere }

/* A grid of series, each on a card whose footer lines up with its neighbors'. */
.tiles { display: grid; grid-template-columns: repeat(auto-fill, minmax(min(22rem, 100%), 1fr)); gap: 1.25rem }
.tile { display: flex; flex-direction: column; gap: 0.75rem; margin: 0 }
.tile > *, .tile h2 { margin: 0 }
.tile h2 + small { margin-top: 0.15rem }
.tile > footer { justify-content: start; gap: 0.75rem; margin-top: auto; padding-top: 0.5rem }
.tile h2 a { color: inherit; text-decoration: none }
.tile:has(h2 a) { position: relative }
.tile:has(h2 a:hover) { border-color: var(--primary) }
.tile h2 a::after { content: ""; position: absolute; inset: 0 }

.badge.exclusive { background: var(--primary); color: var(--primary-foreground) }
.fee { font-family: var(--font-heading); font-size: 1.25rem; font-weight: 700; white-space: nowrap }

.toggles { display: flex; flex-wrap: wrap; gap: 0.4rem }
.toggle { display: inline-flex; align-items: center; gap: 0.4rem; padding: 0.3rem 0.65rem; border: 1px solid var(--border); border-radius: 2rem; font-size: 0.9rem; cursor: pointer }
.toggle input { margin: 0 }
.toggle:has(:checked) { border-color: var(--primary); background: var(--selected) }

/* How an offer ended. */
.verdict-accepted { --verdict: light-dark(#34479c, #8fa2f5) }
.verdict-countered { --verdict: light-dark(#23805a, #5cc79a) }
.verdict-declined { --verdict: light-dark(#77716a, #a39d94) }
.verdict-walked_away { --verdict: light-dark(#8b4fa8, #c795e0) }
.verdict-blocked { --verdict: var(--destructive) }

/* The look lays out only the sections that are directly in a main, and these are in a tab's panel. */
.sections > section { display: grid; grid-template-columns: minmax(0, 1fr); gap: 1rem; margin-top: 0.75rem }
.sections > section > header { display: flex; align-items: center; justify-content: space-between }
