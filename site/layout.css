/* Where things go, on a screen of any size. A room has a picture, which is the anvil or the pit, and
   controls at its side. Every screen gets exactly one of three layouts:

   - Wide, if it's over 58rem wide and over 30rem tall. The controls are beside the picture.
   - Upright, if it's up to 58rem wide and held upright, or is under 34rem wide. They're below it.
   - Sideways, for any other, such as a phone on its side or a short window. They're beside it, and
     everything is tighter.

   A few parts need something other than their layout, and come last, each with its reason. A part's
   own sheet may rewrap it at a width of 48rem or 36rem, but whatever goes by height or orientation
   belongs here. Those sheets come after this one, so a rule here needs a class more to beat them. */

/* Wide */

.page {
  /* The height that's kept clear of the picture, for a masthead of one row and its margins. */
  --height-kept: 4.5rem;
  --shortest-picture: 0rem;
  display: grid;
  gap: 1rem;
  grid-template-columns: minmax(0, 1fr);
  max-width: 78rem;
  margin-inline: auto;
  padding: 1rem 1.25rem 2rem;
  background: none;
  /* The shield over a list reaches past the page's end, and mustn't make it longer. */
  overflow-y: clip;
}

.masthead { display: flex; flex-wrap: wrap; align-items: center; gap: 0.5rem 2rem; }
.masthead h1 { display: flex; align-items: center; gap: 0.6rem; font-size: 1.6rem; }
.masthead [role="tablist"] { gap: 1.5rem; margin: 0; }
.masthead [role="tab"] { gap: 0.45rem; font-size: 1rem; }

.room { display: grid; grid-template-columns: minmax(0, 1fr) 23rem; gap: 1rem 1.25rem; align-items: start; }
.side, .stage { display: grid; grid-template-columns: minmax(0, 1fr); gap: 0.75rem; }

/* A room's third part, such as the scorecard, goes straight under the picture. */
.room.has-footer { grid-template-rows: auto 1fr; }
.room.has-footer > .side { grid-row: span 2; }

/* A finger on the picture doesn't scroll, so it always leaves room on the screen. Only its width is
   set, so that the drawing fills it and a pointer's place is exact. The view that draws it gives
   its --proportions. */
.picture {
  --tallest-picture: max(var(--shortest-picture), 100svh - var(--height-kept));
  width: min(100%, var(--tallest-picture) * var(--proportions));
  margin-inline: auto;
}

.panel { display: grid; grid-template-columns: minmax(0, 1fr); gap: 0.6rem; padding: 0.9rem 1rem; }

/* Upright */

@media (width < 34rem), (width <= 58rem) and (orientation: portrait) {
  /* The controls have to fit under the picture, down to the button that throws. */
  .page { --height-kept: 23rem; --shortest-picture: 9rem; }
  .room { grid-template-columns: minmax(0, 1fr); }

  /* On a phone, the tabs take a row of their own. */
  @media (width <= 48rem) {
    .masthead { column-gap: 0.5rem; }
    .masthead h1 { font-size: 1.3rem; }
    .masthead [role="tablist"] { order: 1; width: 100%; }
  }
}

/* Sideways */

@media (width >= 34rem) and ((height <= 30rem) or ((width <= 58rem) and (orientation: landscape))) {
  .page { gap: 0.5rem; padding-top: 0.5rem; }
  .masthead { column-gap: 1rem; }
  .masthead h1 { font-size: 1.1rem; }
  .masthead [role="tablist"] { flex: auto; max-width: 26rem; }
  .room { grid-template-columns: minmax(0, 1fr) 19rem; gap: 0.5rem 1rem; }
  .side, .stage { gap: 0.5rem; }
  .panel { gap: 0.4rem; padding: 0.6rem 0.75rem; }

  /* The masthead has to stay in one row. */
  @media (width <= 40rem) {
    .masthead [role="tab"] svg { display: none; }
  }
}

/* Parts that don't go by the layout */

/* The tabs share out what room they have, on an upright phone and on any sideways screen. */
@media (width <= 48rem), (height <= 30rem), (width <= 58rem) and (orientation: landscape) {
  .masthead [role="tablist"] { gap: 0; }
  .masthead [role="tab"] { flex: auto; justify-content: center; gap: 0.3rem; padding-inline: 0; font-size: 0.9rem; }
}

/* In any layout but the wide one, little may come between the pit and the button. */
@media (width <= 58rem), (height <= 30rem) {
  .link-waits { order: 1; }
}

/* A screen that's short of width has thin margins, whichever way it's held. */
@media (width <= 58rem) {
  .page { padding-inline: 0.75rem; }

  /* Fingers need a large anvil, so it has only a margin beside it, to scroll by. A window that's
     short but wide has room for the controls too. */
  @media (orientation: landscape) {
    .room.at-forge { grid-template-columns: minmax(0, 1fr); }
    .room.at-forge .picture { max-width: calc(100% - 6rem); }
  }
}

/* Only a screen that's short of height needs a thin scoreboard. A sideways tablet doesn't. */
@media (height <= 30rem) {
  .panel.scoreboard { gap: 0.5rem; padding-block: 0.2rem; --thumbnail: 2.2rem; }
  .scoreboard .pitcher { grid-template-columns: auto minmax(0, 1fr) auto; column-gap: 0.4rem; }
  .scoreboard .pitcher > svg { grid-row: auto; }
  .scoreboard .pitcher b { font-size: 1.5rem; }
}

/* What's under the pit is cramped on an upright phone, and where the controls take a part of a
   narrow screen. */
@media (width <= 36rem), (width <= 58rem) and (orientation: landscape) {
  .room .pitches { grid-template-columns: repeat(3, minmax(0, 1fr)); }
  .scorecard :is(td, th) { min-width: 0; padding-inline: 0.25rem; font-size: 0.75rem; white-space: normal; }
  .scorecard td:last-child { white-space: nowrap; }
  .scorecard table { min-width: 0 !important; }
}

/* A data table asks for a least width of its own, which would push its last columns out of view. The
   scorecard drops that just above, and the rack's tables always do. */
.fitted table { min-width: 0 !important; }
