.stage { display: flex; flex-direction: column; overflow: hidden; }

.paper {
  display: grid;
  grid-template-columns: minmax(0, 420px) minmax(11rem, 1fr);
  flex: 1;
  color: var(--paper-ink);
  background: var(--paper);
  color-scheme: light;
}

#form { align-self: center; outline: none; }

.recording { border-color: var(--live); box-shadow: 0 0 0 2px var(--live), 0 0 28px #ff5d6c40; }
.recording #form { touch-action: none; }
.on-air { flex: 1; margin: 0; color: var(--live); font-weight: 600; line-height: 2rem; font-variant-numeric: tabular-nums; }

/* The list takes its height from the form, and scrolls. */
.accounts {
  display: flex;
  flex-direction: column;
  contain: size;
  padding: 1.1rem 1rem 0.5rem;
  background: #eceff5;
}

.accounts h2 { margin: 0 0 0.6rem; font-size: 0.875rem; color: inherit; }
.accounts h2 span, .accounts p, .accounts small { color: var(--paper-muted); font-weight: 400; }
.accounts p { margin: 0; font-size: 0.85rem; }
.accounts ol { margin: 0; padding: 0; list-style: none; overflow-y: auto; }

.accounts li {
  display: grid;
  margin: 0 0 0.4rem;
  padding: 0.4rem 0.65rem;
  border-radius: 7px;
  background: white;
  white-space: pre-wrap;
  overflow-wrap: anywhere;
}

.transport { display: flex; flex-wrap: wrap; align-items: center; gap: 0.5rem 0.75rem; padding: 0.5rem 0.75rem; }
.transport input[type="range"] { flex: 1 1 5rem; width: auto; min-width: 0; }
.clock { min-width: 7.5rem; text-align: right; font-variant-numeric: tabular-nums; font-size: 0.85rem; }

.held { display: flex; justify-content: end; gap: 0.25rem; width: 8rem; overflow: hidden; font-size: 0.8rem; }
.held span { color: var(--muted-foreground); }
.held kbd { padding: 0 0.45rem; border: 0; color: var(--on-tone); background: var(--tone); font: 600 0.8rem/1.5 var(--mono); }

@media (max-width: 640px) {
  .paper { grid-template-columns: 1fr; }
  .clock { flex: 1; text-align: left; }
  .accounts { height: 8rem; padding-top: 0.6rem; }
}
