.bad-link {
  display: grid;
  flex: 1;
  place-content: center;
  justify-items: center;
  gap: 0.75rem;
  padding: 1rem 1.25rem 2rem;
  text-align: center;
}

.bad-link > :global(svg) { width: 2.5rem; height: 2.5rem; color: var(--brass); }

h2 { margin: 0; color: var(--lamp); font: 500 1.5rem / 1.2 var(--font-heading); }
p { margin: 0 0 0.4rem; color: var(--soft); }
