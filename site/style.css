@import "stet/look";
@import "./screens.css";

@palette { color: #e0b050; gray: cool }

:root {
  --font-heading: "Iowan Old Style", "Palatino Linotype", Palatino, Georgia, serif;
  --radius: 0.6rem;
  --night: #141a33;
  --midnight: #0d1126;
  --brass: #e9c46f;
  --lamp: #ffd98a;
  --paper: #fbf4e4;
  --soft: #bcc3de;
  --wrong: #d3203f;

  background: var(--night);
}

/* White numbers can be read on each of these. */
.chime-1 { --chime: #cf4527; }
.chime-2 { --chime: #a96f00; }
.chime-3 { --chime: #14845f; }
.chime-4 { --chime: #2470cc; }
.chime-5 { --chime: #9347b8; }

.disc {
  display: inline-grid;
  place-items: center;
  width: 1.55em;
  height: 1.55em;
  border-radius: 50%;
  background: var(--chime);
  color: white;
  font: 700 0.9em / 1 var(--font-sans);
}

.swap-mark {
  padding: 0 0.3em 0.1em;
  border-radius: 0.3rem;
  background: #ead9ae;
  color: #4a3812;
  font: 700 0.95rem / 1.05 var(--font-sans);
  white-space: nowrap;
}

.page {
  display: flex;
  flex-direction: column;
  min-height: 100dvh;
  background: linear-gradient(var(--night), #232852 55%, #4b3a68 88%, #7d4f6b);
  color: #f4f1ea;
}

.play {
  display: grid;
  grid-template-columns: minmax(0, 1fr) auto minmax(0, 1fr);
  align-items: start;
  gap: 2.25rem;
  width: min(100%, 74rem);
  margin-inline: auto;
  padding: 0.5rem 1.25rem 1.5rem;
}

.brief {
  display: grid;
  gap: 1.25rem;
}

.dock {
  display: grid;
  gap: 0.75rem;
  padding-bottom: 0.75rem;
  container-type: inline-size;
}

.footing { display: grid; }

/* The page scrolls by whole pixels, which could leave a sliver of a row out of sight. */
.tune { scroll-margin-block: 0.25rem; }

[role="menu"], [role="listbox"] { max-width: calc(100vw - 1rem); background: #1c2245; }
[role="menuitem"], [role="option"] { height: auto; min-height: 2.25rem; white-space: normal; }

/* Start over's notice has a blank button, with a key for it. starting_over.stet says why. */
.toast button:empty, .toast button:empty + kbd { display: none; }

/* A tablet has the table on the left, and all the rest in one column beside it. */
@media (max-width: 62rem) {
  .play {
    grid-template-columns: auto minmax(0, 24rem);
    grid-template-rows: auto auto auto 1fr;
    justify-content: center;
    gap: 1rem 1.5rem;
  }

  .brief { display: contents; }
  .board { grid-area: 1 / 1 / -1; }
  .rules { order: 1; }
}

/* There, a friend's door could have enough clues to push the chimes off the screen. */
@media (47rem < width <= 62rem) and (height > 30rem) {
  .brief .clues { max-height: max(24rem, 40dvh); overflow-y: auto; }
}

/* A phone has one column, and the chimes stay at the bottom of the screen. */
@variant phone {
  :root {
    --head-start-line: 0rem;
    --dock-height: calc(12rem + var(--head-start-line));

    scroll-padding-bottom: var(--dock-height);
  }

  :root:has(.head-start) { --head-start-line: 1.1rem; }
  :root:has(.composer) { --dock-height: 14.5rem; }
  :root:has(.judgment) { --dock-height: 7.5rem; }
  .page .toasts { --toasts-inset: auto 1rem var(--dock-height) auto; }

  .play {
    display: flex;
    flex-direction: column;
    align-items: stretch;
    gap: 0.75rem;
    max-width: 30rem;
    padding: 0 0.75rem 1rem;
  }

  .aids, .tray { display: contents; }
  .board { align-self: center; }
  .footing { order: -1; grid-template-columns: 1fr auto; align-items: center; }

  .dock {
    position: sticky;
    bottom: 0;
    z-index: 3;
    order: 2;
    gap: 0.3rem;
    margin-inline: -0.75rem;
    padding: 0.4rem 0.75rem 0.5rem;
    border-radius: 0.9rem 0.9rem 0 0;
    background: var(--midnight);
  }
}

/* An upright phone keeps a hint there too, on top of the chimes. hints.stet scrolls the hint's row
   to --hinted-top, and the tray can't grow over that row. The longest hint, its row and the dock
   fit in 37rem, and the rest of the screen shows the rows around it. */
@variant upright {
  .play {
    --hinted-top: clamp(0.25rem, 100dvh - 37rem - var(--head-start-line), 25dvh);
    --tray-room: calc(100dvh - var(--hinted-top) - 3.25rem);
  }

  .hinted { scroll-margin-top: var(--hinted-top); }

  .tray {
    position: sticky;
    bottom: 0;
    z-index: 3;
    order: 2;
    display: flex;
    flex-direction: column;
    max-height: var(--tray-room);
    margin-inline: -0.75rem;
    border-radius: 0.9rem 0.9rem 0 0;
    background: var(--midnight);
  }

  .dock { position: static; margin-inline: 0; }

  /* What takes the focus in the table stays clear of the tray. Padding would count the chimes as
     out of sight too, and scroll the row away when one of them took the focus. */
  :root:has(.hint) { scroll-padding-bottom: 0; }
  .page:has(.hint) :is(.square, .bell) { scroll-margin-bottom: var(--tray-room); }

  /* It's the same for a setter, whose focus is often moved to a button in the dock. */
  :root:has(.composer, .judgment) { scroll-padding-bottom: 0; }

  .page:has(.composer, .judgment) :is(.square, .bell, .picker button) {
    scroll-margin-bottom: var(--dock-height);
  }

  /* A notice would lie over the hint. */
  .page:has(.hint) .toasts { display: none; }
}

/* A phone on its side scrolls that column in the left half of the screen. The right half stays put,
   with the chimes at the bottom, then any hint or welcome, and the clues in the room that's left. */
@variant sideways {
  :root { scroll-padding: 0; }
  .page { --aids-height: calc(10.75rem + var(--head-start-line)); padding-right: 50%; }
  .page:has(.bad-link) { padding-right: 0; }
  .page:has(.composer) { --aids-height: 13.25rem; }
  .page:has(.judgment) { --aids-height: 7rem; }
  .page:has(.hint, .welcome) { --aids-height: calc(16.5rem + var(--head-start-line)); }
  .play { max-width: none; padding-inline: 0.35rem; }
  .hinted { scroll-margin-top: 40dvh; }

  .aids {
    position: fixed;
    inset: auto 0 0 50%;
    z-index: 3;
    display: flex;
    flex-direction: column;
    justify-content: end;
    min-height: var(--aids-height);
    max-height: 100dvh;
    background: var(--midnight);
  }

  .dock { position: static; margin: 0; padding: 0.15rem 0.4rem 0.35rem; }

  /* A list of tunes needs all the room, so the clues wait under the table. */
  .page:has(.hint ul) { --aids-height: 100dvh; }
  .page:has(.hint ul) .clues { order: 1; }

  .page:not(:has(.hint ul)) .clues {
    position: fixed;
    inset: 0 0 var(--aids-height) 50%;
    z-index: 3;
    overflow-y: auto;
    overscroll-behavior: contain;
    padding: 0.5rem 0.4rem 0.75rem;
    background: var(--midnight);
  }

  .page .toasts {
    --toasts-inset: auto 0.4rem var(--aids-height) auto;

    max-width: calc(50% - 0.8rem);
  }

  .page:has(.hint) .toasts { display: none; }
}

/* A high-contrast theme drops shadows and backgrounds, so the views draw their marks again with
   lines and the theme's own colors. The look exempts whatever is pressed, selected or current from
   the theme, so a view that colors such a thing has to give it the theme's colors too. */
@media (forced-colors: active) {
  :focus-visible { outline-color: CanvasText; }

  /* The theme has a color for a disabled button, which can't be read if it's faded as well. */
  button:disabled { opacity: 1; }
}
