.tools {
  display: grid;
  grid-auto-columns: 1fr;
  grid-auto-flow: column;
  gap: 0.35rem;
}

button {
  flex-direction: column;
  gap: 0.15rem;
  height: auto;
  min-width: 0;
  padding: 0.45rem 0;
  border-color: #ffffff1f;
  background: #ffffff0f;
  font-size: 0.775rem;
  touch-action: manipulation;
}

button:hover:enabled { background: #ffffff24; }

.tools button[aria-pressed="true"] {
  background: var(--brass);
  color: #241a05;
}

@container (max-width: 18.25rem) {
  .tools { grid-template-columns: repeat(3, 1fr); grid-auto-flow: row; }
}

@variant sideways {
  .tools { grid-template-columns: none; grid-auto-flow: column; gap: 0.25rem; }
  button { gap: 0; padding-block: 0.3rem; }
}

@media (forced-colors: active) {
  .tools button[aria-pressed="true"] { background: Highlight; color: HighlightText; }
}
