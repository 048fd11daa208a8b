/* These only take the focus so that a keyboard keeps its place. */
[tabindex="-1"] { outline: none; }

.notice {
  display: flex;
  flex-wrap: wrap;
  gap: 0.5rem 1rem;
  align-items: center;
  justify-content: space-between;
  padding: 0.7rem 0.8rem;
  border: 1px solid var(--bronze);
  border-radius: 10px;
  font-size: 0.92rem;
}
