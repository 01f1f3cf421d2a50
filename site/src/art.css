.art { display: block; width: 100%; height: auto; aspect-ratio: 4 / 3; border-radius: 6px }

.cover { display: flex; gap: 3px; height: 7rem; overflow: hidden; border-radius: 6px }
.cover:empty { background: var(--secondary) }
.cover .art { flex: 1; min-width: 0; height: 100%; aspect-ratio: auto; border-radius: 0 }
.cover .art:only-child { flex: none; width: auto; aspect-ratio: 4 / 3; border-radius: 6px }

.dusk { --sky: #3d3b72; --glow: #f7dc94; --mid: #6661a3; --deep: #1f1d3f; --accent: #ee7f43 }
.sea { --sky: #cbe7e4; --glow: #f7c965; --mid: #4fa3ad; --deep: #1a4260; --accent: #e8604c }
.meadow { --sky: #cfe0b4; --glow: #f6d565; --mid: #6ca263; --deep: #27523f; --accent: #d9463e }
.ember { --sky: #f5b877; --glow: #fde9b0; --mid: #c9714f; --deep: #4d2536; --accent: #b5302f }
.blossom { --sky: #f3cfd3; --glow: #fdeccb; --mid: #c98aa6; --deep: #46305a; --accent: #2f8087 }

.sky { fill: var(--sky) }
.glow { fill: var(--glow) }
.mid { fill: var(--mid) }
.deep { fill: var(--deep) }
.accent { fill: var(--accent) }
.paper { fill: #fffaf0 }
