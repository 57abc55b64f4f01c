.toolbar { display: flex; flex-wrap: wrap; align-items: center; gap: 0.4rem 1rem; padding: 0.55rem 0.75rem 0; }
.tools { display: flex; flex-wrap: wrap; align-items: center; gap: 0.35rem; }
.tools.end { margin-inline-start: auto; }

.loop { display: flex; flex-direction: row; align-items: center; gap: 0.3rem; margin-inline-end: 0.3rem; }
.loop span { color: var(--muted-foreground); }
.loop input { width: 2.8rem; padding-inline: 0.3rem; text-align: center; }

/* This has a fixed height, so that the timeline doesn't move under a drag as the words change. */
.selection-status {
  height: 1lh;
  max-width: none;
  margin: 0.45rem 0.75rem;
  overflow-y: auto;
  color: var(--muted-foreground);
  font-size: 0.93rem;
}

.selection-status b { color: var(--foreground); font-weight: 500; }
.selection-status span { color: var(--caution); }

@media (max-width: 1000px) {
  .selection-status { height: 2lh; }
}

@media (max-width: 480px) {
  .selection-status { height: 3lh; }
}
