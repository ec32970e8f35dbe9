.braid {
  position: absolute;
  inset: 0;
  z-index: 1;
  width: 100%;
  height: 100%;
}

.strand path {
  fill: none;
  vector-effect: non-scaling-stroke;
}

/* The casing hides the thread that's underneath a crossing. */
.casing { stroke: var(--paper); stroke-width: 12px; }
.thread { stroke: var(--chime); stroke-width: 6px; }
.leap .casing { display: none; }
.leap .thread { stroke: var(--wrong); stroke-width: 2px; stroke-dasharray: 5 5; }

@media (forced-colors: active) {
  .casing { stroke: Canvas; }
}
