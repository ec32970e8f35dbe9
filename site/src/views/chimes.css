.chimes {
  display: grid;
  grid-template-columns: repeat(5, 1fr);
  position: relative;
  padding: 1.1rem 0.75rem 0;
}

/* The wooden rail that they hang from. */
.chimes::before {
  content: "";
  position: absolute;
  inset: 0 0 auto;
  height: 1.1rem;
  border-radius: 0.35rem;
  background: linear-gradient(#8f5d38, #5d3820);
  box-shadow: inset 0 1px #ffffff38, 0 0.3rem 0.6rem #0006;
}

.hanger {
  display: flex;
  align-items: start;
  justify-content: center;
  height: auto;
  padding: 0 0 0.25rem;
  background: none;
  cursor: pointer;
  touch-action: manipulation;
}

/* A lower note has a longer tube. */
.tube {
  --cord: 0.7rem;

  position: relative;
  display: flex;
  align-items: start;
  justify-content: center;
  width: 1.5rem;
  height: calc(3.9rem + var(--length) * 0.8rem);
  margin-top: var(--cord);
  padding-top: 0.9rem;
  border-radius: 0.3rem 0.3rem 0.45rem 0.45rem;
  background: linear-gradient(90deg, #8a6420, #f9e6a6 32%, #dcb050 58%, #74501a);
  font-size: 1.45rem;
  transform-origin: 50% calc(-1 * var(--cord));
  transition: filter 0.15s;
  pointer-events: none;
}

.tube::before {
  content: "";
  position: absolute;
  bottom: 100%;
  height: var(--cord);
  border-left: 2px solid #c9b88f;
}

.tube :global(.disc) {
  flex: none;
  box-shadow: 0 0 0 2px #fff3cf, 0 2px 6px #0008;
}

@media (hover: hover) {
  .hanger:hover .tube { filter: brightness(1.15); }
}

@media (prefers-reduced-motion: no-preference) {
  .struck { animation: swing 1.6s ease-out; }
}

@keyframes swing {
  0% { filter: brightness(1.6) drop-shadow(0 0 0.6rem var(--lamp)); }
  10% { rotate: 6deg; }
  30% { rotate: -4deg; }
  50% { rotate: 2.5deg; filter: none; }
  72% { rotate: -1deg; }
}

@variant phone {
  .chimes { padding-top: 0.45rem; }
  .chimes::before { height: 0.45rem; }

  .tube {
    --cord: 0.25rem;

    height: calc(2.55rem + var(--length) * 0.16rem);
    padding-top: 0.3rem;
  }
}

@variant sideways {
  .tube { height: calc(2.1rem + var(--length) * 0.12rem); font-size: 1.25rem; }
}
