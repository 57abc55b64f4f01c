.timeline { grid-column: 1 / -1; --ruler-height: 24px; --lane-height: 30px; }

.toolbar { display: flex; flex-wrap: wrap; align-items: center; gap: 0.4rem 1rem; padding: 0.5rem 0.75rem; }
.tools { display: flex; flex-wrap: wrap; align-items: center; gap: 0.35rem; }
.tools.end { margin-inline-start: auto; }

.tracks { display: grid; grid-template-columns: auto minmax(0, 1fr); border-top: 1px solid var(--border); }

.gutter { display: flex; flex-direction: column; padding: 0 0.75rem; font-size: 0.8rem; }
.gutter b { height: var(--ruler-height); line-height: var(--ruler-height); font-size: 0.9rem; }
.gutter span { height: var(--lane-height); line-height: var(--lane-height); color: var(--muted-foreground); }

#frame { overflow-x: auto; padding: 0 10px 8px 6px; scrollbar-width: thin; }

.strip { position: relative; user-select: none; touch-action: none; cursor: col-resize; }
