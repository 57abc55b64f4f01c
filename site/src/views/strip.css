.ruler { position: relative; height: var(--ruler-height); overflow: hidden; }

.ruler span {
  position: absolute;
  inset-block: 5px 0;
  padding-left: 4px;
  border-left: 1px solid #ffffff30;
  color: var(--muted-foreground);
  font-size: 11px;
  line-height: 14px;
  white-space: nowrap;
}

.lane { position: relative; height: calc(var(--lane-height) - 4px); border-block: 2px solid transparent; box-sizing: content-box; background: #ffffff09 padding-box; }

.stretch, .slot, .caption, .clip, .playhead { position: absolute; }

.slot { inset-inline: 0; pointer-events: none; }

.clip {
  inset-block: 0;
  z-index: 1;
  display: grid;
  place-content: center;
  min-width: 5px;
  border-radius: 3px;
  color: var(--on-tone);
  background: linear-gradient(to top, var(--tone) 38%, color-mix(in srgb, var(--tone) 20%, transparent) 0);
  font: 600 11px/1 var(--mono);
  pointer-events: auto;
  cursor: pointer;
}

/* A clip can be very narrow, so it takes a press that's just beside it. */
.clip::before { content: ""; position: absolute; inset: 0 -2px; }

.tone-key .clip { min-width: 9px; background: var(--tone); box-shadow: 0 0 0 1px var(--card); }
.tone-key .clip.repeating { background-image: repeating-linear-gradient(90deg, transparent 0 4px, #0002 4px 5px); }

.caption { top: 0; z-index: 2; container-type: inline-size; color: var(--tone); font-size: 11px; line-height: 14px; }
.caption span { display: block; overflow: hidden; padding-left: 2px; white-space: nowrap; text-overflow: ellipsis; }

@container (max-width: 24px) {
  .caption span { opacity: 0; }
}

.removed .clip { color: var(--tone); background: none; outline: 1px dashed var(--tone); outline-offset: -1px; }
.removed .clip, .removed .caption { opacity: 0.65; }
.removed .caption span { text-decoration: line-through; }

.selected .clip { outline: 2px solid white; outline-offset: 0; opacity: 1; }

.pinned .clip::after {
  content: "";
  position: absolute;
  top: -4px;
  left: -3px;
  width: 8px;
  height: 8px;
  border-radius: 50%;
  background: var(--good);
  box-shadow: 0 0 0 2px var(--card);
}

.hover { bottom: 4px; border-top: 2px dotted #ffffff50; }

.playhead { inset-block: 0; z-index: 3; width: 2px; margin-left: -1px; background: white; pointer-events: none; }

.playhead::before {
  content: "";
  position: absolute;
  left: -5px;
  width: 12px;
  height: 13px;
  background: white;
  clip-path: polygon(0 0, 100% 0, 100% 55%, 50% 100%, 0 55%);
}
