h2 {
  margin: 0 0 0.5rem;
  color: var(--brass);
  font: 600 0.75rem var(--font-sans);
  letter-spacing: 0.12em;
  text-transform: uppercase;
}

ul {
  display: grid;
  gap: 0.4rem;
  margin: 0;
  padding: 0;
  list-style: none;
}

li, p { margin: 0; }

.clue {
  padding: 0.5rem 0.75rem;
  border: 1px solid #ffffff1f;
  border-radius: 0.6rem;
  background: #ffffff0f;
  line-height: 1.5;
}

.clue.broken {
  border-color: #ff8794;
  background: #d3203f38;
}

.key, .rules li {
  color: var(--soft);
  font-size: 0.875rem;
}

.rules li {
  padding-left: 0.7rem;
  border-left: 2px solid #ffffff26;
}

@variant sideways {
  h2 { margin-bottom: 0.3rem; }
  ul { gap: 0.25rem; }
  .clue { padding: 0.2rem 0.5rem; font-size: 0.85rem; }
  .key { font-size: 0.8rem; line-height: 1.3; }
}

@media (forced-colors: active) {
  .clue.broken { outline: 3px solid CanvasText; outline-offset: -3px; }
}
