/* The look that the whole page shares. Each view has its own sheet beside it, in src/views. */
@import "stet/look";
@import "./screens.css";
@import "./layout.css";

@palette { color: #e0b050; gray: cool }

:root {
  --font-heading: "Iowan Old Style", "Palatino Linotype", Palatino, Georgia, serif;
  --radius: 0.6rem;
  --night: #141a33;
  --midnight: #0d1126;
  --brass: #e9c46f;
  --lamp: #ffd98a;
  --paper: #fbf4e4;
  --soft: #bcc3de;
  --wrong: #d3203f;

  background: var(--night);
}

/* White numbers can be read on each of these. */
.chime-1 { --chime: #cf4527; }
.chime-2 { --chime: #a96f00; }
.chime-3 { --chime: #14845f; }
.chime-4 { --chime: #2470cc; }
.chime-5 { --chime: #9347b8; }

.disc {
  display: inline-grid;
  place-items: center;
  width: 1.55em;
  height: 1.55em;
  border-radius: 50%;
  background: var(--chime);
  color: white;
  font: 700 0.9em / 1 var(--font-sans);
}

.swap-mark {
  padding: 0 0.3em 0.1em;
  border-radius: 0.3rem;
  background: #ead9ae;
  color: #4a3812;
  font: 700 0.95rem / 1.05 var(--font-sans);
  white-space: nowrap;
}

.page {
  background: linear-gradient(var(--night), #232852 55%, #4b3a68 88%, #7d4f6b);
  color: #f4f1ea;
}

[role="menu"], [role="listbox"] { max-width: calc(100vw - 1rem); background: #1c2245; }
[role="menuitem"], [role="option"] { height: auto; min-height: 2.25rem; white-space: normal; }

/* Start over's notice has a blank button, with a key for it. starting_over.stet says why. */
.toast button:empty, .toast button:empty + kbd { display: none; }

/* A high-contrast theme drops shadows and backgrounds, so the views draw their marks again with
   lines and the theme's own colors. The look exempts whatever is pressed, selected or current from
   the theme, so a view that colors such a thing has to give it the theme's colors too. */
@media (forced-colors: active) {
  :focus-visible { outline-color: CanvasText; }

  /* The theme has a color for a disabled button, which can't be read if it's faded as well. */
  button:disabled { opacity: 1; }
}
