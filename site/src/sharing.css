.uncopied {
  display: grid;
  grid-template-columns: minmax(0, 1fr) auto;
  gap: 0.5rem 1rem;
  align-items: center;
  padding: 0.7rem 0.8rem;
  border: 1px solid var(--bronze);
  border-radius: 10px;
  font-size: 0.92rem;
}

.uncopied code {
  grid-column: 1 / -1;
  padding: 0.4rem 0.5rem;
  word-break: break-all;
  -webkit-user-select: all;
  user-select: all;
}
