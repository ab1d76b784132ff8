.lobby { display: grid; gap: 1rem; --thumbnail: 10rem; }

.entry { grid-template-columns: auto minmax(0, 1fr); gap: 1.5rem; align-items: center; padding: 1.25rem 1.5rem; }
.entry h2 { font-size: 1.5rem; }
.terms { display: grid; gap: 0.6rem; }

.route { display: flex; flex-wrap: wrap; gap: 0.6rem 1rem; padding: 0.4rem 0 0; list-style: none; }
.route li { display: grid; justify-items: center; gap: 0.2rem; min-width: 4.8rem; margin: 0; font-size: 0.8rem; }

.rivals { display: grid; grid-template-columns: repeat(auto-fit, minmax(15rem, 1fr)); gap: 1rem; }
.rival { position: relative; grid-template-rows: auto auto 1fr auto; justify-items: center; padding: 1.25rem; text-align: center; }
.rival button { width: 100%; margin-top: 0.4rem; }
.rival .badge { position: absolute; inset: 0.8rem 0.8rem auto auto; }

@media (max-width: 36rem) {
  .lobby { --thumbnail: 6.5rem; }
  .entry { grid-template-columns: minmax(0, 1fr); gap: 0.5rem; justify-items: center; text-align: center; }
  .route { justify-content: center; }
}
