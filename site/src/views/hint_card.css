.hint {
  position: relative;
  display: grid;
  justify-items: start;
  gap: 0.6rem;
  padding: 0.8rem 0.9rem;
  border: 1px solid #7fd4ff66;
  border-radius: 0.75rem;
  background: #10162fcc;
  font-size: 0.9rem;
}

.close { position: absolute; top: 0.35rem; right: 0.35rem; }

p { margin: 0; line-height: 1.55; }
p:first-of-type { padding-right: 1.5rem; }

ul {
  display: grid;
  gap: 0.2rem;
  margin: 0;
  padding: 0;
  list-style: none;
}

li {
  display: flex;
  align-items: center;
  gap: 0.6rem;
  margin: 0;
  font-size: 0.85rem;
}

.order { position: relative; display: flex; gap: 2px; }

.crossed { color: var(--soft); }
.crossed :global(.disc) { opacity: 0.8; }

.crossed .order::after {
  content: "";
  position: absolute;
  inset: 50% -3px auto;
  border-top: 1px solid #ffb3ba;
}

/* It shares the screen with its row, and scrolls only if the screen is too short for both. */
@media (max-width: 47rem) and (orientation: portrait) {
  .slot { overflow-y: auto; }

  .hint {
    gap: 0.4rem;
    padding: 0.6rem 0.75rem;
    border-radius: 0.9rem;
  }

  p { line-height: 1.45; }
  ul { gap: 0.15rem; }
}
