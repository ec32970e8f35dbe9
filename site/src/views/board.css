/* The table is a paper card. Its rows shrink until the longest puzzle fits the window. */
.board {
  --square-width: min(14vw, 4.1rem);
  --around-height: 17.5rem;  /* The masthead above, and the streets below. */
  --row-height: clamp(2.9rem, (100dvh - var(--around-height)) / var(--rows), 4.3rem);
  --gutter: min(11.5vw, 3.4rem);
  --padding: 0.75rem;

  position: relative;
  padding-block: var(--padding);
  border-radius: 1rem;
  background: var(--paper);
  color: #3a2f22;
  box-shadow: 0 0 0 1px #e9d9b4, 0 0 0 5px #ffffff12, 0 1.5rem 4rem #0009;
  transition: box-shadow 1s;
  user-select: none;
  -webkit-user-select: none;
}

.solved { box-shadow: 0 0 0 1px #e9d9b4, 0 0 0 5px var(--brass), 0 0 5rem #ffc85a73; }

.loom {
  position: absolute;
  inset: var(--padding) var(--gutter);
  pointer-events: none;
}

.tune {
  display: grid;
  grid-template-columns: var(--gutter) repeat(5, var(--square-width)) var(--gutter);
  height: var(--row-height);
}

.hinted {
  border-radius: 0.6rem;
  box-shadow: inset 0 0 0 2px #2f9ad0;
}

.gutter {
  position: relative;
  display: grid;
  place-items: center;
}

.row-number {
  color: #7a6a50;
  font: italic 0.95rem var(--font-heading);
}

.gutter .swap-mark {
  position: absolute;
  top: 0;
  translate: 0 -50%;
}

.square {
  position: relative;
  display: grid;
  place-items: center;
  font-size: min(var(--row-height) * 0.33, 1.15rem);
  outline: none;
  cursor: pointer;
}

.square > :global(*) {
  position: relative;
  z-index: 2;
  grid-area: 1 / 1;
}

.square :global(.disc) {
  width: 1.8em;
  height: 1.8em;
  font-size: 1em;
  transition: scale 0.35s;
}

/* The player's own chimes are rings, and those that came with the puzzle are solid. */
.board:not(.solved) .square:not(.given) :global(.disc) {
  background: #fffdf7;
  color: color-mix(in oklab, var(--chime), black 25%);
  box-shadow: inset 0 0 0 3px var(--chime);
}

/* While a setter chooses, what their friend won't see is faint. */
.faint { opacity: 0.18; }
.choosing .square { touch-action: manipulation; }

.board.choosing .tune .square:not(.given) :global(.disc) {
  border: 1.5px dashed #bfae8a;
  background: var(--paper);
  color: #7a6a50;
  box-shadow: none;
  font-weight: 400;
}

.in-doubt :global(.disc) { outline: 3px solid #2f9ad0; outline-offset: 2px; }

.in-doubt::after {
  content: "?";
  position: absolute;
  top: calc(50% - 1.5rem);
  left: calc(50% + 0.45rem);
  z-index: 2;
  width: 1.1rem;
  border-radius: 50%;
  background: #1a74a3;
  color: white;
  font: 700 0.8rem / 1.1rem var(--font-sans);
  text-align: center;
}

.square[aria-invalid="true"] :global(.disc) {
  outline: 3px solid var(--wrong);
  outline-offset: 2px;
}

.swap-mark.broken {
  background: var(--wrong);
  color: white;
}

/* The selection lies over the braid and under the chime. */
.square::before {
  content: "";
  position: absolute;
  inset: 2px 4px;
  z-index: 1;
  border-radius: 0.7rem;
}

@media (hover: hover) {
  .square:hover::before { background: #3a2f220f; }
}

.board:not(.solved) .square[aria-selected="true"]::before {
  background: #ffcf5a45;
  box-shadow: inset 0 0 0 2px #b9871c;
}

.board .tune .square:focus-visible::before { box-shadow: inset 0 0 0 2.5px #3a2f22; }

/* A finger on a chime drags its thread, and anywhere else it scrolls the page. */
.draggable :global(.disc) {
  cursor: grab;
  touch-action: none;
}

.gap {
  width: 1.8em;
  height: 1.8em;
  border: 1.5px dashed #bfae8a;
  border-radius: 50%;
}

.gap.noted {
  display: flex;
  flex-wrap: wrap;
  place-content: center;
  gap: 0 2px;
  width: 2.1rem;
  border: 0;
}

.note {
  color: color-mix(in oklab, var(--chime), black 15%);
  font: 700 0.85rem / 1.05 var(--font-sans);
}

.bell {
  display: grid;
  place-items: center;
  width: 2.1rem;
  height: 2.1rem;
  min-height: 0;
  padding: 0;
  border-radius: 50%;
  background: radial-gradient(circle at 35% 30%, #fbebb4, #ddb257);
  color: #5a3f0e;
  box-shadow: inset 0 0 0 1px #b98d33, 0 1px 2px #0004;
  cursor: pointer;
  touch-action: manipulation;
}

.bell:hover { filter: brightness(1.06); }
.bell:active { scale: 0.92; }
.ringing .bell { box-shadow: inset 0 0 0 1px #b98d33, 0 0 0 5px #ffcf5a80; }
.ringing .row-number { color: #3a2f22; font-weight: 700; }

.sounding :global(.disc) { scale: 1.3; transition-duration: 0.04s; }
.sounding .gap { background: #bfae8a66; }

@variant phone {
  .board { --row-height: 3.1rem; --padding: 0.4rem; }
}

@variant sideways {
  .board { --square-width: min(7vw, 4.1rem); --gutter: min(5.75vw, 3.4rem); --row-height: 2.9rem; }
}

@media (forced-colors: active) {
  .hinted { outline: 2px solid CanvasText; outline-offset: -2px; }
  .ringing .bell { outline: 3px solid Highlight; }
  .board:not(.solved) .square[aria-selected="true"]::before { border: 3px solid Highlight; }
  .board .tune .square:focus-visible::before { border: 4px solid Highlight; }
  .square :global(.disc) { border: 2px solid CanvasText; }

  .given :global(.disc), .solved :global(.disc), .swap-mark.broken {
    background: CanvasText;
    color: Canvas;
    forced-color-adjust: none;
  }

  .square[aria-invalid="true"] :global(.disc) { outline-color: CanvasText; }
}
