/* Where the parts of the page go, from the widest screen to the smallest. screens.css names those.

   The dock has the chimes, the tools and the status line, or a setter's verdict in their place.
   The side panel is whichever one the player works from: a door's clues, the guide to composing, or
   the setter's choice of clues. There's only ever one. */

.page {
  display: flex;
  flex-direction: column;
  min-height: 100dvh;
}

.play {
  display: grid;
  grid-template-columns: minmax(0, 1fr) auto minmax(0, 1fr);
  align-items: start;
  gap: 2.25rem;
  width: min(100%, 74rem);
  margin-inline: auto;
  padding: 0.5rem 1.25rem 1.5rem;
}

.brief {
  display: grid;
  gap: 1.25rem;
}

.dock {
  display: grid;
  gap: 0.75rem;
  padding-bottom: 0.75rem;
  container-type: inline-size;
}

.footing { display: grid; }

/* The page scrolls by whole pixels, which could leave a sliver of a row out of sight. */
.tune { scroll-margin-block: 0.25rem; }

/* A tablet has the table on the left, and all the rest in one column beside it. */
@media (max-width: 62rem) {
  .play {
    grid-template-columns: auto minmax(0, 24rem);
    grid-template-rows: auto auto auto 1fr;
    justify-content: center;
    gap: 1rem 1.5rem;
  }

  .brief { display: contents; }
  .board { grid-area: 1 / 1 / -1; }
  .rules { order: 1; }
}

/* There, a friend's door could have enough clues to push the chimes off the screen. */
@media (47rem < width <= 62rem) and (height > 30rem) {
  .brief .side-panel { max-height: max(24rem, 40dvh); overflow-y: auto; }
}

/* A phone has one column, and the chimes stay at the bottom of the screen. */
@variant phone {
  :root {
    /* Notices and the focus have to stay clear of the dock, so these say how much room to leave for
       what's in it. They don't set its size. */
    --controls-height: 12rem;  /* The chimes, the tools and the status line. */
    --composer-height: 2.5rem;  /* The line of buttons that a setter has under those. */
    --verdict-height: 7.5rem;  /* A verdict, with its advice and buttons. */
    --head-start-line: 0rem;  /* The line that names a head start's row, if there is one. */
    --dock-height: calc(var(--controls-height) + var(--head-start-line));

    scroll-padding-bottom: var(--dock-height);
  }

  :root:has(.head-start) { --head-start-line: 1.1rem; }
  :root:has(.composer) { --dock-height: calc(var(--controls-height) + var(--composer-height)); }
  :root:has(.judgment) { --dock-height: var(--verdict-height); }
  .page .toasts { --toasts-inset: auto 1rem var(--dock-height) auto; }

  .play {
    display: flex;
    flex-direction: column;
    align-items: stretch;
    gap: 0.75rem;
    max-width: 30rem;
    padding: 0 0.75rem 1rem;
  }

  .aids, .tray { display: contents; }
  .board { align-self: center; }
  .footing { order: -1; grid-template-columns: 1fr auto; align-items: center; }

  .dock {
    position: sticky;
    bottom: 0;
    z-index: 3;
    order: 2;
    gap: 0.3rem;
    margin-inline: -0.75rem;
    padding: 0.4rem 0.75rem 0.5rem;
    border-radius: 0.9rem 0.9rem 0 0;
    background: var(--midnight);
  }
}

/* An upright phone keeps a hint there too, on top of the chimes. hints.stet scrolls the hint's row
   to --hinted-top, and the tray can't grow over that row. The rest of the screen shows the rows
   around it. */
@variant upright {
  .play {
    --hinted-height: 3.25rem;  /* The hint's row, and a sliver under it. */
    --hinting-height: 37rem;  /* That row, the longest hint and the controls. */
    --hinted-top: clamp(0.25rem, 100dvh - var(--hinting-height) - var(--head-start-line), 25dvh);
    --tray-room: calc(100dvh - var(--hinted-top) - var(--hinted-height));
  }

  .hinted { scroll-margin-top: var(--hinted-top); }

  .tray {
    position: sticky;
    bottom: 0;
    z-index: 3;
    order: 2;
    display: flex;
    flex-direction: column;
    max-height: var(--tray-room);
    margin-inline: -0.75rem;
    border-radius: 0.9rem 0.9rem 0 0;
    background: var(--midnight);
  }

  .dock { position: static; margin-inline: 0; }

  /* What takes the focus in the table stays clear of the tray. Padding would count the chimes as
     out of sight too, and scroll the row away when one of them took the focus. */
  :root:has(.hint) { scroll-padding-bottom: 0; }
  .page:has(.hint) :is(.square, .bell) { scroll-margin-bottom: var(--tray-room); }

  /* It's the same for a setter, whose focus is often moved to a button in the dock. */
  :root:has(.composer, .judgment) { scroll-padding-bottom: 0; }

  .page:has(.composer, .judgment) :is(.square, .bell, .picker button) {
    scroll-margin-bottom: var(--dock-height);
  }

  /* A notice would lie over the hint. */
  .page:has(.hint) .toasts { display: none; }
}

/* A phone on its side scrolls that column in the left half of the screen. The right half stays put,
   with the chimes at the bottom, then any hint or welcome, and the side panel in the room that's
   left. */
@variant sideways {
  /* The dock is more compact here. --aids-height is the room for it and for what's on top of it. */
  :root {
    --controls-height: 10.75rem;
    --verdict-height: 7rem;
    --card-height: 5.75rem;  /* A welcome, or a hint that lists no tunes. */

    scroll-padding: 0;
  }

  .page { --aids-height: var(--dock-height); padding-right: 50%; }
  .page:has(.bad-link) { padding-right: 0; }
  .page:has(.hint, .welcome) { --aids-height: calc(var(--dock-height) + var(--card-height)); }
  .play { max-width: none; padding-inline: 0.35rem; }
  .hinted { scroll-margin-top: 40dvh; }

  .aids {
    position: fixed;
    inset: auto 0 0 50%;
    z-index: 3;
    display: flex;
    flex-direction: column;
    justify-content: end;
    min-height: var(--aids-height);
    max-height: 100dvh;
    background: var(--midnight);
  }

  .dock { position: static; margin: 0; padding: 0.15rem 0.4rem 0.35rem; }

  /* A list of tunes needs all the room, so the clues wait under the table. */
  .page:has(.hint ul) { --aids-height: 100dvh; }
  .page:has(.hint ul) .clues { order: 1; }

  .page:not(:has(.hint ul)) .side-panel {
    position: fixed;
    inset: 0 0 var(--aids-height) 50%;
    z-index: 3;
    overflow-y: auto;
    overscroll-behavior: contain;
    padding: 0.5rem 0.4rem 0.75rem;
    background: var(--midnight);
  }

  .page .toasts {
    --toasts-inset: auto 0.4rem var(--aids-height) auto;

    max-width: calc(50% - 0.8rem);
  }

  .page:has(.hint) .toasts { display: none; }
}
