/* They're at the top, since one can come back at every turn, and at the foot it would cover “Say it”. */
.save-notices {
  position: fixed;
  inset: 0.3rem 0.5rem auto;
  z-index: 1;
  display: grid;
  gap: 0.3rem;
  justify-items: center;
  outline: none;
  pointer-events: none;
}
.notice {
  display: flex;
  align-items: center;
  gap: 0.75rem;
  margin: 0;
  padding: 0.45rem 1rem;
  border-radius: 8px;
  background: var(--foreground);
  color: var(--background);
  font-size: 0.875rem;
  pointer-events: auto;
}
.notice button { flex: none; color: inherit; text-decoration: underline }
