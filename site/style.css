@import "stet/look";
@import "./layout.css";

@palette { color: #f0892f; gray: warm }

:root {
  color-scheme: dark;
  --font-heading: "Rockwell", "Roboto Slab", "Bitstream Charter", "Georgia", serif;
  --radius: 10px;
  --ember: #ffa14a;
  --good: #8fd477;
  --bad: #ff7a68;
  --chalk: #fffaf0;
  --steel: #d5dde4;
  --rival: #dd4b39;
  --panel: #221c18;
}

body {
  min-height: 100dvh;
  background: radial-gradient(70rem 36rem at 30% -8rem, #3a2415, transparent) no-repeat #15110e;
}

.panel { border: 1px solid #ffffff14; border-radius: 14px; background: var(--panel); }
.panel h2 { font-size: 1.15rem; }

/* A heading may have a note at its far end. */
h2:has(small) { display: flex; align-items: baseline; justify-content: space-between; }
h2 small { color: var(--muted-foreground); font: 0.875rem var(--font-sans); }

.page :is(h1, h2, h3, p, ul, ol) { margin: 0; }
/* A shoe's name may be one long word. */
dialog, .toast { overflow-wrap: anywhere; }
.hint { color: var(--muted-foreground); font-size: 0.875rem; }

/* A button with a picture above its name. */
button.tile {
  display: grid;
  justify-items: center;
  gap: 0.15rem;
  height: auto;
  padding: 0.45rem 0.25rem;
  border: 1px solid #ffffff14;
  background: var(--panel);
  font-size: 0.85rem;
}

button.tile:hover { border-color: #ffffff40; }
button.tile[aria-pressed="true"] { border-color: var(--ember); background: #382616; }

button.big { min-height: 2.75rem; font-size: 1.05rem; font-weight: 600; }

.pair { display: grid; grid-template-columns: 1fr 1fr; gap: 0.5rem; }
.pair > button { padding-inline: 0.4rem; }
.extras { display: flex; gap: 0.25rem; margin-inline-start: auto; }
.extras [aria-pressed="true"] { background: none; }
