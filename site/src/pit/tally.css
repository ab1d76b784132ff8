.fates { display: flex; height: 0.55rem; overflow: hidden; border-radius: 1rem; background: #ffffff14; }
.fates span { flex-basis: 0; transition: flex-grow 400ms; }

.key { display: flex; flex-wrap: wrap; gap: 0.15rem 0.8rem; padding: 0; list-style: none; color: var(--muted-foreground); font-size: 0.8rem; }
.key li { margin: 0; }
.key b { color: var(--foreground); }
.swatch { display: inline-block; width: 0.6rem; height: 0.6rem; margin-inline-end: 0.3rem; border-radius: 50%; }

.clean { background: #9ade80; }
.hooked { background: #3f9e54; }
.spun { background: #52c7b8; }
.on_the_line { background: #f2d15c; }
.flew_free { background: #f0703c; }
.glanced { background: #6f645c; }
.missed { background: #453d38; }
