/* This is held at the top, so that the list doesn't move as the preview grows under it. */
.values { margin-block-start: 1.25rem; }

.values h2, .outcome p { margin: 0; }
.values textarea { min-height: 5lh; max-height: min(10lh, 30dvh); font-family: var(--mono); }
.values input { width: 5rem; }

.outcome { display: grid; gap: 0.5rem; overflow-wrap: anywhere; }

.values ol { max-height: min(14rem, 25dvh); margin: 0; overflow-y: auto; }
.values li { flex-wrap: wrap; align-items: baseline; gap: 0 0.75rem; white-space: pre-wrap; overflow-wrap: anywhere; }
.values li small { color: var(--muted-foreground); }
