@import "stet/look";

@palette { color: #3ecf9a; gray: cool }

:root {
  --font-size: 14px;
  --mono: ui-monospace, "SF Mono", Menlo, Consolas, "DejaVu Sans Mono", monospace;

  /* The practice form is a bright sheet in a dark editor. */
  --paper: #f8f9fc;
  --paper-ink: #1b2030;
  --paper-muted: #5a6275;
  --paper-accent: #2a5bd7;

  --on-tone: #10131a;
  --good: #5fe0b0;
  --caution: #ffc46b;
  --live: #ff5d6c;
}

/* Each kind of clip has one color, wherever it's shown. */
.tone-modifier { --tone: #b9a2ff; }
.tone-key { --tone: #7cc7ff; }
.tone-click { --tone: #ffc46b; }
.tone-drag { --tone: #ff9ab8; }

.app { max-width: 1500px; margin: 0 auto; padding: 0.75rem 1rem 2rem; outline: none; }

main { display: grid; grid-template-columns: minmax(0, 3fr) minmax(0, 2fr); gap: 0.75rem; }

.panel { min-width: 0; border: 1px solid var(--border); border-radius: 12px; background: var(--card); }
.panel h2 { margin: 0; font-size: 1rem; }

.results { display: grid; grid-column: 1 / -1; grid-template-columns: repeat(2, minmax(0, 1fr)); gap: inherit; }

.sheet { display: flex; flex-direction: column; gap: 0.6rem; padding: 0.85rem 1rem 1rem; }
.sheet > header p { margin: 0.1rem 0 0; color: var(--muted-foreground); }

.sheet table { --row-background: var(--card); font-size: 0.93rem; }
.sheet :is(th, td) { height: auto; padding-block: 0.4rem; background: var(--card); }

@media (max-width: 1000px) {
  main, .results { grid-template-columns: minmax(0, 1fr); }
  .results { order: 2; }
}
