.hint {
  position: relative;
  display: grid;
  justify-items: start;
  gap: 0.6rem;
  padding: 0.8rem 0.9rem;
  border: 1px solid #7fd4ff66;
  border-radius: 0.75rem;
  background: #10162fcc;
  font-size: 0.9rem;
}

.close { position: absolute; top: 0.35rem; right: 0.35rem; }

p { margin: 0; line-height: 1.55; }
p:first-of-type { padding-right: 1.5rem; }

ul {
  display: grid;
  gap: 0.2rem;
  margin: 0;
  padding: 0;
  list-style: none;
}

li {
  display: flex;
  align-items: center;
  gap: 0.6rem;
  margin: 0;
  font-size: 0.85rem;
}

.order { position: relative; display: flex; gap: 2px; }

.crossed { color: var(--soft); }
.crossed :global(.disc) { opacity: 0.8; }

.crossed .order::after {
  content: "";
  position: absolute;
  inset: 50% -3px auto;
  border-top: 1px solid #ffb3ba;
}

/* It shares the screen with its row, and scrolls only if the screen is too short for both. */
@variant upright {
  .slot { overflow-y: auto; }

  .hint {
    gap: 0.4rem;
    padding: 0.6rem 0.75rem;
    border-radius: 0.9rem;
  }

  p { line-height: 1.45; }
  ul { gap: 0.15rem; }
}

/* On a phone on its side only the list scrolls, so the sentences and the button stay in sight. */
@variant sideways {
  .slot { display: flex; flex-direction: column; min-height: 0; padding: 0.25rem 0.4rem 0; }

  .hint {
    grid-template-columns: 1fr auto;
    align-items: end;
    gap: 0.25rem 0.4rem;
    overflow-y: auto;
    padding: 0.4rem 0.5rem;
    font-size: 0.85rem;
  }

  .close { top: 0.15rem; right: 0.15rem; }
  .primary { grid-column: 2; }
  p { line-height: 1.35; }
  p:first-of-type, ul { grid-column: 1 / -1; }

  ul {
    place-self: stretch;
    overflow-y: auto;
    overscroll-behavior: contain;
    padding: 0.15rem 3px;
    border-block: 1px solid #ffffff1f;
  }
}
