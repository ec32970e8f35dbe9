.welcome {
  display: grid;
  justify-items: center;
  gap: 0.5rem;
  padding: 1.25rem 1rem;
  border: 1px solid #e9c46f80;
  border-radius: 0.9rem;
  background: radial-gradient(circle at 50% 0, #ffd98a38, #10162fcc 75%);
  text-align: center;
  outline: none;
}

.welcome > :global(svg) { width: 2.5rem; height: 2.5rem; color: var(--lamp); }

h2 { margin: 0; color: var(--lamp); font: 500 1.5rem / 1.2 var(--font-heading); }
p { margin: 0 0 0.4rem; }

@variant sideways {
  .welcome { gap: 0.2rem; margin-inline: 0.4rem; padding: 0.4rem 0.25rem; }
  .welcome > :global(svg) { display: none; }
  h2 { font-size: 1.2rem; }
  p { margin: 0; font-size: 0.8rem; }
}
