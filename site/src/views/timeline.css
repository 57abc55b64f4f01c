.timeline { grid-column: 1 / -1; outline: none; --ruler-height: 24px; --lane-height: 30px; --ribbons-height: 48px; }

.tracks { display: grid; grid-template-columns: auto minmax(0, 1fr); border-top: 1px solid var(--border); }

.gutter { display: flex; flex-direction: column; gap: var(--ribbons-height); padding: 0 0.75rem; font-size: 0.8rem; }
.gutter div { display: flex; flex-direction: column; color: var(--muted-foreground); }
.gutter b { height: var(--ruler-height); line-height: var(--ruler-height); font-size: 0.9rem; }
.gutter b.shown { color: var(--good); }
.gutter span { height: var(--lane-height); line-height: var(--lane-height); }

/* The tidied strip has its ruler underneath, so its name goes in the gap above. */
.gutter div + div { margin-top: calc(-1 * var(--ruler-height)); }

#frame { overflow-x: auto; padding: 0 10px 8px 6px; scrollbar-width: thin; }

.strip { position: relative; user-select: none; touch-action: none; cursor: col-resize; }

.live .tracks { border: 0; padding-top: 0.4rem; pointer-events: none; }
.tidied-strip :global(.clip) { cursor: inherit; }

.idle {
  inset-block: calc(var(--ruler-height) + 2px) 2px;
  background: repeating-linear-gradient(135deg, #ffffff12 0 2px, transparent 2px 7px);
}

.wait {
  top: var(--lane-height);
  display: flex;
  align-items: center;
  justify-content: center;
  gap: 0.3rem;
  box-sizing: border-box;
  height: calc(var(--lane-height) - 2px);
  container-type: inline-size;
  overflow: hidden;
  border: solid var(--caution);
  border-width: 0 1px 1px;
  color: var(--caution);
  font-size: 11px;
  white-space: nowrap;
}

@container (max-width: 80px) {
  .wait span { display: none; }
}

.legend { display: flex; flex-wrap: wrap; justify-content: end; gap: 0.2rem 1.1rem; margin: -0.2rem 0.75rem 0.5rem; padding: 0; }
.legend li { display: flex; align-items: center; gap: 0.4rem; margin: 0; color: var(--muted-foreground); font-size: 0.8rem; }
.legend i { width: 16px; height: 12px; border-radius: 2px; }
.legend .idle-swatch { background: repeating-linear-gradient(135deg, #ffffff40 0 2px, transparent 2px 5px); }
.legend .removed-swatch { border: 1px dashed; }
.legend .hover-swatch { height: 0; border-radius: 0; border-top: 2px dotted; }
.legend .pin-swatch { width: 8px; height: 8px; border-radius: 50%; background: var(--good); }
