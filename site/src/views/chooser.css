.judgment {
  display: grid;
  gap: 0.9rem;
  padding: 1.1rem 0.9rem 0.9rem;
  border: 1px solid #ffffff1f;
  border-radius: 0.9rem;
  background: #10162fcc;
  text-align: center;
}

.ready {
  border-color: #e9c46f80;
  background: radial-gradient(circle at 50% 0, #ffd98a38, #10162fcc 75%);
}

/* Each verdict takes the same room, so that nothing moves under the setter's finger. */
[role="status"] { align-content: center; min-height: 5.5rem; }

p { margin: 0; }
.verdict { font: 500 1.3rem / 1.2 var(--font-heading); }
.ready .verdict { color: var(--lamp); }
.advice { margin-top: 0.25rem; color: var(--soft); font-size: 0.875rem; line-height: 1.3; }

.moves, .kinds { display: flex; flex-wrap: wrap; gap: 0.35rem; }
.moves > :global(button) { flex: 1 1 8rem; }

.moves button:not(.primary), .kinds > :global(button) {
  border-color: #ffffff1f;
  background: #ffffff0f;
}

.kinds > :global(button) { flex: auto; gap: 0.25rem; padding-inline: 0.5rem; font-size: 0.8rem; }

.picker { outline: none; }

h2 {
  margin: 0 0 0.5rem;
  color: var(--brass);
  font: 600 0.75rem var(--font-sans);
  letter-spacing: 0.12em;
  text-transform: uppercase;
}

ul {
  display: grid;
  gap: 0.4rem;
  margin: 0.6rem 0 0;
  padding: 0;
  list-style: none;
}

.chosen {
  display: grid;
  grid-template-columns: 1fr auto;
  align-items: center;
  margin: 0;
  padding: 0.2rem 0.2rem 0.2rem 0.75rem;
  border: 1px solid #ffffff1f;
  border-radius: 0.6rem;
  background: #ffffff0f;
  font-size: 0.9rem;
}

.chosen button { color: var(--soft); }

@variant phone {
  .judgment { gap: 0.3rem; padding: 0; border: 0; background: none; }
  [role="status"] { min-height: 3.75rem; }
  .verdict { font-size: 1.05rem; }
  .advice { margin-top: 0.1rem; font-size: 0.8rem; }
}
