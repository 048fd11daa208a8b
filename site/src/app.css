.page {
  display: grid;
  gap: 0.75rem;
  max-width: 1440px;
  margin-inline: auto;
  padding: 0.75rem 1.25rem 2rem;
}

.masthead, .masthead hgroup {
  display: flex;
  flex-wrap: wrap;
  gap: 0.1rem 1.1rem;
  align-items: baseline;
  justify-content: space-between;
}

h1 { color: var(--bronze); font-size: 1.75rem; }

.volume { display: flex; gap: 0.5rem; align-items: center; align-self: center; width: 9rem; color: var(--dim-ink); }

main { display: grid; gap: 0.75rem; min-width: 0; }

.instrument { overflow: hidden; border-radius: 14px; background: var(--panel); }

.instrument footer {
  display: flex;
  flex-wrap: wrap;
  gap: 0.5rem 1rem;
  align-items: center;
  justify-content: space-between;
  padding: 0.5rem 1rem;
}

@media (max-width: 640px) {
  .page { padding-inline: 0.5rem; }
}
