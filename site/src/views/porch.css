.porch {
  overflow: hidden;
  border-radius: 0.9rem;
  background: var(--midnight);
  box-shadow: 0 0 0 1px #ffffff1a;
}

.street-larkspur { --wall: #353d6b; --paint: #2f7f86; }
.street-market { --wall: #5a3448; --paint: #2f6b45; }
.street-echo { --wall: #294656; --paint: #b0452f; }
.street-belfry { --wall: #3a3650; --paint: #5c2a55; }
.street-friends { --wall: #54405c; --paint: #2c5d9b; }

.front { position: relative; }
svg { display: block; width: 100%; }

.wall { fill: var(--wall); }
.mortar { fill: none; stroke: #00000026; }
.lantern { fill: var(--lamp); }
.iron { fill: #12142a; stroke: #12142a; stroke-width: 2.5; stroke-linejoin: round; }
.frame { fill: #e6d9bd; }
.hall { fill: var(--lamp); }
.paint { fill: var(--paint); }
.panels { fill: #0000001f; stroke: #ffffff2b; }
.knob, .numeral, .heart { fill: var(--brass); }
.numeral { font: 600 22px var(--font-heading); text-anchor: middle; }
.step { fill: #8f8aa0; }
.leaves { fill: #2c6a4f; }
.pots { fill: #a3573b; }

.pane {
  fill: color-mix(in oklab, var(--chime), black 25%);
  stroke: #e6d9bd;
  stroke-width: 2;
  transition: fill 0.6s;
}

.open .pane { fill: var(--chime); }
.porch .pane.lit { fill: color-mix(in oklab, var(--chime), white 55%); transition-duration: 0s; }

.leaf { transform-origin: 120px 125px; }
.open .leaf { scale: 0.14 1; }
.open .step { fill: #e2c48c; }

.resident {
  position: absolute;
  bottom: 6.5%;
  left: 43%;
  width: 17.5%;
  color: #4a2c10;
}

.resident :global(svg) { display: block; width: 100%; height: auto; }

@media (prefers-reduced-motion: no-preference) {
  .open .leaf { transition: scale 1.1s ease-in-out; }
  .resident { animation: appear 0.7s 0.8s backwards; }
}

@keyframes appear {
  from { opacity: 0; }
}

.push {
  position: absolute;
  top: 42%;
  left: 68%;
  width: 9.5%;
  height: auto;
  min-height: 0;
  aspect-ratio: 1;
  padding: 0;
  border-radius: 50%;
  background: radial-gradient(circle, #fffaf0 30%, #8a6420 36%, var(--brass) 44%, #b98d33);
  box-shadow: 0 0 0.7rem #ffd98a80;
  cursor: pointer;
}

.push:active { scale: 0.92; }

.plate { min-width: 0; padding: 0.5rem 0.75rem; text-align: center; }

h2 {
  margin: 0;
  font: 500 1.2rem / 1.3 var(--font-heading);
  overflow-wrap: anywhere;
  white-space: pre-wrap;
}

.gist { display: none; margin: 0; color: var(--soft); font-size: 0.8rem; line-height: 1.25; }

@media (max-width: 62rem) {
  .porch { display: flex; align-items: center; }
  .front { flex: 0 0 6.75rem; }
  .plate { padding-block: 0.2rem; text-align: start; }
  .gist { display: block; }

  /* The bell is too small to press here, so the picture around it counts too. */
  .push::after { content: ""; position: absolute; inset: -1.5rem -1.3rem -1.6rem -4rem; }
}

/* The picture keeps its colors, so the bell in it has to as well. */
@media (forced-colors: active) {
  .push { forced-color-adjust: none; }
}
