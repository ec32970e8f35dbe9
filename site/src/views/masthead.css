.masthead {
  display: flex;
  align-items: center;
  gap: 0.25rem;
  width: min(100%, 74rem);
  margin-inline: auto;
  padding: 0.9rem 1.25rem;
}

h1 {
  margin: 0 auto 0 0;
  font: 500 clamp(1rem, 4.6vw, 1.7rem) / 1.1 var(--font-heading);
}

em { color: var(--brass); white-space: nowrap; }

.buttons { display: contents; }
button { color: var(--soft); font-size: 1.15rem; }

.set { border: 1px solid #e9c46f66; color: var(--brass); }
.set[aria-current] { background: #e9c46f26; }

.tagline {
  margin: 0 auto 0 0;
  color: var(--soft);
  font: italic 1rem var(--font-heading);
}

@media (max-width: 66rem) {
  .tagline { display: none; }
}

@variant phone {
  .masthead { gap: 0; padding: 0.5rem 0.25rem 0.5rem 0.75rem; }

  .set {
    flex: 0 1 auto;
    margin-inline: 0.25rem 0.15rem;
    padding: 0 0.4rem;
    font-size: 0.775rem;
    line-height: 1.1;
    text-align: center;
    white-space: normal;
  }
}

/* The buttons go under the title if there's no room for both. */
@variant narrowest {
  .masthead { flex-wrap: wrap; row-gap: 0.15rem; }
  h1, .buttons { flex: 1 1 min-content; }
  .buttons { display: flex; align-items: center; justify-content: end; }
}

@variant sideways {
  h1 { font-size: 2.5vw; }
}

@media (forced-colors: active) {
  .set[aria-current], button[aria-pressed="true"] { background: Highlight; color: HighlightText; }
}
