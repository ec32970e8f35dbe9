.streets { margin-top: auto; }

.streets :global([role="tablist"]) {
  justify-content: center;
  gap: 0.25rem;
  margin: 0;
  padding: 0.25rem 0.5rem;
  border: 0;
  box-shadow: none;
}

.streets :global([role="tab"]) {
  flex: 0 1 9.5rem;
  flex-direction: column;
  gap: 0;
  height: auto;
  min-width: 0;
  margin: 0;
  padding: 0.35rem 0.25rem;
  border: 0;
  border-radius: 0.6rem;
  color: #e6e1ef;
  box-shadow: none;
}

.streets :global([role="tab"][aria-selected="true"]) {
  background: color-mix(in srgb, var(--midnight) 50%, transparent);
  color: var(--lamp);
}

.streets :global([role="tabpanel"]) { margin: 0; padding: 0; }

.name { font: 500 clamp(0.8rem, 3.4vw, 1.05rem) / 1.3 var(--font-heading); }
small { color: inherit; font-size: clamp(0.65rem, 2.8vw, 0.75rem); font-weight: 400; }

.houses {
  display: grid;
  grid-template-columns: repeat(30, 1fr);
}

.street-larkspur { --walls: #27305a; }
.street-market { --walls: #402b4d; }
.street-echo { --walls: #1f3a4a; }
.street-belfry { --walls: #2a2740; }

.house {
  display: grid;
  color: var(--soft);
  font-size: 0.75rem;
  text-align: center;
  text-decoration: none;
  outline-offset: -2px;
}

.house svg { display: block; width: 100%; max-height: 6.5rem; }
.house span { padding: 0.2rem 0 0.35rem; background: var(--midnight); }

.walls { fill: var(--walls); transition: fill 0.2s; }
.windows, .entrance { fill: var(--midnight); transition: fill 0.8s; }
.house:hover .walls { fill: color-mix(in oklab, var(--walls), white 18%); }
.begun .entrance { fill: #b98542; }
.solved .windows, .solved .entrance { fill: var(--lamp); filter: drop-shadow(0 0 3px #ffb84d); }

.house[aria-current] .walls { stroke: var(--brass); stroke-width: 1.5; stroke-linejoin: round; }
.house[aria-current] span { background: var(--brass); color: #241a05; font-weight: 700; }

/* Each name has room for three lines, so that the houses in a row stand on the same ground. */
.friends {
  --walls: #3a2d52;

  display: flex;
  flex-wrap: wrap;
  justify-content: center;
  background: linear-gradient(transparent 4.5rem, var(--midnight) 0) top / 100% 7.75rem;
}

.friends .house { grid-template: 4.5rem 3.25rem / minmax(0, 1fr); width: min(50%, 9rem); }
.friends .house svg { height: 100%; }

.friends .house span {
  align-content: center;
  overflow: hidden;
  padding: 0 0.3rem;
  line-height: 1.3;
  overflow-wrap: anywhere;
}

.vacant {
  align-content: center;
  min-height: 5.5rem;
  margin: 0;
  padding: 0.5rem 1rem;
  color: #f4f1ea;
  font: italic 1rem var(--font-heading);
  text-align: center;
}

@media (max-width: 62rem) {
  .houses { grid-template-columns: repeat(15, 1fr); }
}

@variant narrow {
  .houses { grid-template-columns: repeat(10, 1fr); }

  /* There's room for just the four streets in a line. */
  .streets :global([role="tablist"]) { display: grid; grid-template-columns: repeat(4, 1fr); }
  .streets :global([role="tab"]:last-of-type) { grid-column: 1 / -1; min-height: 2.25rem; }
}

@variant sideways {
  .name { font-size: 0.8rem; }
  small { font-size: 0.65rem; }
}

@media (forced-colors: active) {
  .streets :global([role="tab"][aria-selected="true"]), .house[aria-current] span {
    background: Highlight;
    color: HighlightText;
  }
}
