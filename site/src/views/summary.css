.summary { display: flex; flex-direction: column; gap: 0.55rem; padding: 0.7rem 1rem 0.4rem; }

dl { display: flex; flex-wrap: wrap; justify-content: space-between; gap: 0.3rem 1rem; margin: 0; }
dt { color: var(--muted-foreground); font-size: 0.8rem; }
dd { margin: 0; white-space: nowrap; font-variant-numeric: tabular-nums; }
dd span { color: var(--muted-foreground); }
.verdict a { font-weight: 700; text-decoration: none; }
.verdict.changed a { color: var(--caution); }
.verdict a, dd b { color: var(--good); font-size: 1.5rem; line-height: 1.1; }

.settings { display: flex; flex-wrap: wrap; align-items: center; gap: 0.2rem 0.75rem; }
.settings button { margin-inline-start: auto; }
.whole-row { flex-basis: 100%; }
.pace { display: flex; flex: 1 1 50%; align-items: center; gap: 0.5rem; }
.pace input { flex: 1; width: 3rem; min-width: 0; }
.pace span { min-width: 5.8rem; color: var(--muted-foreground); font-variant-numeric: tabular-nums; }

/* The list takes whatever height the stage leaves, and scrolls. */
.findings {
  flex: 1 1 9rem;
  contain: size;
  margin: 0;
  padding: 0.3rem 0 0;
  overflow-y: auto;
  border-top: 1px solid var(--border);
  list-style: none;
  font-size: 0.93rem;
  scrollbar-width: thin;
}

.findings li { display: flex; align-items: center; gap: 0.6rem; min-height: 1.95rem; margin: 0; }
.findings p { flex: 1; margin: 0; overflow-wrap: anywhere; white-space: pre-wrap; }
.findings :global(svg) { flex: none; color: var(--muted-foreground); }
.findings .guarded :global(svg) { color: var(--caution); }
.findings .link { color: var(--muted-foreground); font-size: 0.85rem; white-space: nowrap; }

.tips { justify-content: center; padding: 1rem 1.5rem; }
.tips ul { margin: 0; color: var(--muted-foreground); line-height: 1.7; }

/* In one column, the timeline comes straight after the form that it scrubs. */
@media (max-width: 1000px) {
  .summary:not(.tips) { order: 1; }
  .findings { flex: none; max-height: 16rem; contain: none; }
}
