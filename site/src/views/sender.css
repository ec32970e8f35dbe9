.envelope {
  width: min(30rem, 100vw - 1.5rem);
  background: #1c2245;
  text-align: start;
}

h2 { color: var(--lamp); font: 500 1.5rem / 1.2 var(--font-heading); }

label { margin-top: 0.75rem; }
input { width: 100%; border-color: #ffffff38; background: var(--midnight); }
input[readonly], small { color: var(--soft); }

p { min-height: 2.8em; margin: 0.75rem 0 0; color: var(--soft); font-size: 0.875rem; line-height: 1.4; }

footer { margin-top: 0.5rem; }
footer a { border-color: #ffffff1f; background: #ffffff0f; }

@media (height <= 30rem) {
  .envelope { width: min(34rem, 100vw - 1.5rem); padding-block: 0.75rem; }
  h2 { margin: 0; font-size: 1.2rem; }
  label { margin-top: 0.35rem; }
  p { min-height: 0; margin-top: 0.5rem; }
}
