.ribbons { display: block; width: 100%; height: var(--ribbons-height); }

.ribbons path {
  fill: var(--tone);
  stroke: var(--tone);
  stroke-width: 0.5;
  vector-effect: non-scaling-stroke;
  opacity: 0.28;
}
