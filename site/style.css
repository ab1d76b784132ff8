@import "stet/look";

@palette { color: #f0892f; gray: warm }

:root {
  color-scheme: dark;
  --font-heading: "Rockwell", "Roboto Slab", "Bitstream Charter", "Georgia", serif;
  --radius: 10px;
  --ember: #ffa14a;
  --good: #8fd477;
  --bad: #ff7a68;
  --chalk: #fffaf0;
  --steel: #d5dde4;
  --rival: #dd4b39;
  --panel: #221c18;
}

body {
  min-height: 100dvh;
  background: radial-gradient(70rem 36rem at 30% -8rem, #3a2415, transparent) no-repeat #15110e;
}

.page {
  display: grid;
  gap: 1rem;
  grid-template-columns: minmax(0, 1fr);
  max-width: 78rem;
  margin-inline: auto;
  padding: 1rem 1.25rem 2rem;
  background: none;
  /* The shield over a list reaches past the page's end, and mustn't make it longer. */
  overflow-y: clip;
}

.masthead { display: flex; flex-wrap: wrap; align-items: center; gap: 0.5rem 2rem; }
.masthead h1 { display: flex; align-items: center; gap: 0.6rem; font-size: 1.6rem; }

/* Every room has a picture, with its controls beside it or, on an upright phone, below it. A finger
   on the picture doesn't scroll, so it always leaves them room on the screen. */
.room {
  --tallest-picture: calc(100svh - 4.5rem);
  display: grid;
  grid-template-columns: minmax(0, 1fr) 23rem;
  gap: 1rem 1.25rem;
  align-items: start;
}

.side, .stage { display: grid; grid-template-columns: minmax(0, 1fr); gap: 0.75rem; }

.panel {
  display: grid;
  grid-template-columns: minmax(0, 1fr);
  gap: 0.6rem;
  padding: 0.9rem 1rem;
  border: 1px solid #ffffff14;
  border-radius: 14px;
  background: var(--panel);
}

.panel h2 { font-size: 1.15rem; }
.page :is(h1, h2, h3, p, ul, ol) { margin: 0; }
/* A shoe's name may be one long word. */
dialog, .toast { overflow-wrap: anywhere; }
.hint { color: var(--muted-foreground); font-size: 0.875rem; }

@media (max-width: 58rem) {
  .page { padding-inline: 0.75rem; }
  .room { grid-template-columns: minmax(0, 1fr); --tallest-picture: max(9rem, 100svh - 23rem); }
}

/* A button with a picture above its name. */
button.tile {
  display: grid;
  justify-items: center;
  gap: 0.15rem;
  height: auto;
  padding: 0.45rem 0.25rem;
  border: 1px solid #ffffff14;
  background: var(--panel);
  font-size: 0.85rem;
}

button.tile:hover { border-color: #ffffff40; }
button.tile[aria-pressed="true"] { border-color: var(--ember); background: #382616; }

button.big { min-height: 2.75rem; font-size: 1.05rem; font-weight: 600; }

.masthead [role="tablist"] { gap: 1.5rem; margin: 0; }
.masthead [role="tab"] { gap: 0.45rem; font-size: 1rem; }

.pair { display: grid; grid-template-columns: 1fr 1fr; gap: 0.5rem; }
.pair > button { padding-inline: 0.4rem; }
.extras { display: flex; gap: 0.25rem; margin-inline-start: auto; }
.extras [aria-pressed="true"] { background: none; }

@media (max-width: 48rem) {
  .masthead { column-gap: 0.5rem; }
  .masthead h1 { font-size: 1.3rem; }
  .masthead [role="tablist"] { order: 1; width: 100%; gap: 0; }
  .masthead [role="tab"] { flex: auto; justify-content: center; gap: 0.3rem; padding-inline: 0; font-size: 0.9rem; }
}

/* A phone that's held sideways has height to spare for nothing but the picture and its controls. */
@media (min-width: 34rem) and ((max-height: 30rem) or ((max-width: 58rem) and (orientation: landscape))) {
  .page { gap: 0.5rem; padding-top: 0.5rem; }
  .masthead { column-gap: 1rem; }
  .masthead h1 { font-size: 1.1rem; }
  .masthead [role="tablist"] { order: 0; flex: auto; width: auto; max-width: 26rem; gap: 0; }
  .masthead [role="tab"] { flex: auto; justify-content: center; gap: 0.3rem; padding-inline: 0; font-size: 0.9rem; }
  .room { grid-template-columns: minmax(0, 1fr) 19rem; gap: 0.5rem 1rem; --tallest-picture: calc(100svh - 4.5rem); }
  .side, .stage { gap: 0.5rem; }
  .panel { gap: 0.4rem; padding: 0.6rem 0.75rem; }

  @media (max-width: 40rem) {
    .masthead [role="tab"] svg { display: none; }
  }
}
