.page {
  display: grid;
  gap: 0.75rem;
  max-width: 1440px;
  margin-inline: auto;
  padding: 0.75rem 1.25rem 2rem;
}

.masthead, .masthead hgroup {
  display: flex;
  flex-wrap: wrap;
  gap: 0.1rem 1.1rem;
  align-items: baseline;
  justify-content: space-between;
}

h1 { color: var(--bronze); font-size: 1.75rem; }

.volume { display: flex; gap: 0.5rem; align-items: center; align-self: center; width: 9rem; color: var(--dim-ink); }

main {
  display: grid;
  grid-template-columns: minmax(0, 1fr) 296px;
  gap: 0.75rem;
}

/* The map stays in view, so that the listener can be moved while the review is being read. */
aside {
  position: sticky;
  top: 0.75rem;
  display: grid;
  grid-area: 1 / 2 / span 5;
  gap: 0.75rem;
  align-self: start;
}

.instrument { overflow: hidden; border-radius: 14px; background: var(--panel); }

.belfry { position: relative; }

.welcome {
  position: absolute;
  inset: auto 0 0.4rem;
  width: fit-content;
  margin-inline: auto;
  padding: 0.25rem 1rem;
  border: 1px solid var(--bronze);
  border-radius: 1rem;
  background: #10142aee;
  text-align: center;
}

.instrument footer {
  display: flex;
  flex-wrap: wrap;
  gap: 0.5rem 1rem;
  align-items: center;
  justify-content: space-between;
  padding: 0.5rem 1rem;
}

/* A touch screen isn't shown the batons' keys. */
@media (hover: none) {
  .welcome .wide-only { display: none; }
}

@media (max-width: 1000px) {
  main { grid-template-columns: minmax(0, 1fr); }

  /* The volume stays beside the title, and the line about the bells goes under both. */
  .masthead hgroup { display: contents; }
  .masthead .hint { order: 1; width: 100%; }

  aside { position: static; grid-area: auto; }
}

@media (max-width: 640px) {
  .page { padding-inline: 0.5rem; }
  .welcome { font-size: 0.8rem; }
  h1 { font-size: 1.5rem; }
  .volume { width: 7rem; }
}
