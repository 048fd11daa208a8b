/* A dashed edge sets what would happen apart from what did. */
.forecast {
  display: grid;
  grid-template-columns: minmax(0, 1fr);
  gap: 0.6rem;
  padding: 0.7rem 0.8rem;
  border: 1px dashed var(--tierce);
  border-radius: 10px;
}

header { display: flex; flex-wrap: wrap; gap: 0.3rem 1rem; align-items: baseline; justify-content: space-between; }
h3 { color: var(--tierce); }
h4 { font-size: 1rem; font-weight: 600; }

/* The figures only dim if the next forecast is slow to come. */
[aria-busy="true"] .worst { opacity: 0.5; transition: opacity 0s 0.2s; }

.key { display: flex; flex-wrap: wrap; gap: 0.2rem 1rem; margin: 0; padding: 0; list-style: none; }
.key li { display: flex; gap: 0.4rem; align-items: center; margin: 0; }
.first { width: 18px; border-top: 1px dashed var(--ink); }
.now { width: 18px; height: 9px; border-top: 1px solid #d08a58; background: #a9683f88; }
.ring { width: 12px; height: 12px; border: 2px solid var(--tierce); border-radius: 50%; }
.box { width: 12px; height: 12px; border: 1px solid #fff; border-radius: 3px; }

/* This keeps room for the forecast, so that a new draft can be scrolled to the top. */
.waiting { min-height: 80vh; }

.advice { display: grid; gap: 0.4rem; margin-top: 0.5rem; outline: none; }
.offers { display: grid; grid-template-columns: repeat(auto-fill, minmax(240px, 1fr)); gap: 0.4rem 0.6rem; }
.offer { flex-wrap: wrap; gap: 0 0.5rem; justify-content: space-between; height: auto; padding-block: 0.4rem; opacity: 1; }

@media (max-width: 640px) {
  .forecast { padding-inline: 0; border-width: 1px 0; border-radius: 0; }
}

/* The timeline keeps these colors, so its key has to. */
@media (forced-colors: active) {
  .now, .ring { forced-color-adjust: none; }
  .now { border-color: #a9683f; }
}
