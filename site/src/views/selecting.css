.lanes { position: relative; cursor: crosshair; }

.range { inset-block: 0; z-index: 2; background: #5fe0b024; box-shadow: inset 0 0 0 1px var(--good); pointer-events: none; }

.edge { position: absolute; inset-block: 0; width: 9px; cursor: ew-resize; pointer-events: auto; }
.edge::before { content: ""; position: absolute; inset: 32% 1px; border-radius: 3px; background: var(--good); }
.edge.first { left: -6px; }
.edge.last { right: -6px; }
