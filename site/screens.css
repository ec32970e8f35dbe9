/* Names the kinds of screen, so that any style sheet can write `@variant sideways { … }`. The build
   turns that into a plain media query. It needs Tailwind for this, but takes none of its styles. */
@import "tailwindcss/theme";

@theme { --*: initial; }

/* A phone on its side, or any window that's 560 to 992 pixels wide and at most 480 high. The table
   scrolls in its left half, and the right half stays put. */
@custom-variant sideways (@media (35rem <= width <= 62rem) and (height <= 30rem));

/* A phone that's held upright. src/screens.stet has these first two queries for the page's code. */
@custom-variant upright (@media (max-width: 47rem) and (orientation: portrait));

/* Each of the rest is for a column that's no wider than this, or for the left half of a phone on
   its side. `phone` is any screen that has the page in one column. */
@custom-variant phone {
  @media (max-width: 47rem) { @slot; }
  @variant sideways { @slot; }
}

@custom-variant narrow {
  @media (max-width: 34rem) { @slot; }
  @variant sideways { @slot; }
}

@custom-variant narrowest {
  @media (max-width: 22rem) { @slot; }
  @variant sideways { @slot; }
}
