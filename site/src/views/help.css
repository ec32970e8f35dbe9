.help {
  width: min(34rem, 100vw - 1.5rem);
  background: #1c2245;
}

p { color: inherit; }

h2 { font: 500 1.5rem / 1.2 var(--font-heading); outline: none; }
h3 { color: var(--brass); font: 500 1.15rem / 1.2 var(--font-heading); }

.examples {
  display: grid;
  grid-template-columns: 1fr 1fr;
  gap: 0.75rem;
  margin-block: 1rem;
}

figure { margin: 0; }
figcaption { margin-top: 0.35rem; font-size: 0.85rem; text-align: center; }

.example {
  position: relative;
  display: grid;
  grid-template: repeat(2, 3rem) / repeat(5, 1fr);
  place-items: center;
  border-radius: 0.6rem;
  background: var(--paper);
}

.example :global(.disc) { position: relative; z-index: 2; }
