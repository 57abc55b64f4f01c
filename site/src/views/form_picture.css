svg { display: block; width: 100%; font-size: 14px; user-select: none; }

.label { fill: var(--paper-muted); }
.value { fill: var(--paper-ink); font-variant-numeric: tabular-nums; }
.typed { fill: var(--paper-ink); font: 16px var(--mono); white-space: pre; }
.highlight { fill: #b9d4ff; }
.caret { fill: var(--paper-accent); }

.face { fill: white; stroke: #b9bfcc; }
.part-storage .face, .part-admin .face { fill: transparent; stroke: transparent; }
.part-fewer.pressed .face, .part-more.pressed .face { fill: #dde3ee; }
.part-add .face { fill: var(--paper-accent); stroke: transparent; }
.part-add.pressed .face { fill: #1b3f9e; }
.part.focused .face { stroke: var(--paper-accent); stroke-width: 2; filter: drop-shadow(0 0 3px #2a5bd766); }
.part-add.focused .face { stroke: var(--paper-ink); }

.caption { fill: white; font-weight: 600; }
.sign { stroke: var(--paper-ink); stroke-width: 1.6; stroke-linecap: round; }
.rail { fill: #d3d8e2; }
.filled { fill: var(--paper-accent); }
.thumb { fill: white; stroke: var(--paper-accent); stroke-width: 2.5; }
.tick-box { fill: white; stroke: #8f97a8; }
.tick-box.ticked { fill: var(--paper-accent); stroke: var(--paper-accent); }
.tick { fill: none; stroke: white; stroke-width: 2.2; stroke-linecap: round; stroke-linejoin: round; }

.pointer { pointer-events: none; }
.pointer path { fill: #14171f; stroke: white; stroke-width: 1.3; stroke-linejoin: round; }
.ring { fill: #f5a52426; stroke: #e08a00; stroke-width: 1.5; }

@media (prefers-reduced-motion: no-preference) {
  .pointer { transition: translate 70ms linear; }
}
