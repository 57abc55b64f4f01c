.ruler { position: relative; height: var(--ruler-height); overflow: hidden; }

.ruler span {
  position: absolute;
  inset-block: 5px 0;
  padding-left: 4px;
  border-left: 1px solid #ffffff30;
  color: var(--muted-foreground);
  font-size: 11px;
  line-height: 14px;
  white-space: nowrap;
}

.lane { position: relative; height: calc(var(--lane-height) - 4px); border-block: 2px solid transparent; box-sizing: content-box; background: #ffffff09 padding-box; }

.stretch, .clip, .playhead { position: absolute; }

.clip {
  display: flex;
  align-items: center;
  justify-content: safe center;
  min-width: 3px;
  overflow: hidden;
  border-radius: 3px;
  color: var(--on-tone);
  background-color: var(--tone);
  box-shadow: 0 0 0 1px var(--card);
  font: 600 11px/1 var(--mono);
  white-space: nowrap;
}

.clip.tone-key { min-width: 9px; }
.clip.repeating { background-image: repeating-linear-gradient(90deg, transparent 0 4px, #0002 4px 5px); }

.hover { top: 50%; border-top: 2px dotted #ffffff50; }

.playhead { inset-block: 0; z-index: 3; width: 2px; margin-left: -1px; background: white; pointer-events: none; }

.playhead::before {
  content: "";
  position: absolute;
  left: -5px;
  width: 12px;
  height: 13px;
  background: white;
  clip-path: polygon(0 0, 100% 0, 100% 55%, 50% 100%, 0 55%);
}
