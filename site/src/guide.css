.notes {
  display: grid;
  grid-template-columns: repeat(auto-fit, minmax(min(240px, 100%), 1fr));
  gap: 0.75rem 1.5rem;
  color: var(--dim-ink);
  font-size: 0.92rem;
}

strong { color: var(--ink); }
