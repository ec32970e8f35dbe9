.offer {
  justify-self: center;
  margin-top: 0.5rem;
  border: 1px solid #e9c46f66;
  background: none;
  color: var(--brass);
  touch-action: manipulation;
}

.offer:hover { background: #e9c46f26; }

.head-start {
  margin: 0;
  color: var(--brass);
  font-size: 0.925rem;
  text-align: center;
}

/* A phone has the button beside the status line, and the row's name above it. */
@variant phone {
  .offer { height: 2.15rem; margin: 0 0 0 0.35rem; padding-inline: 0.35rem; font-size: 0.775rem; }
  .named { order: -1; grid-column: 1 / -1; }
  .head-start { font-size: 0.8rem; line-height: var(--head-start-line); }
}
