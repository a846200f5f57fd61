.banner {
  display: flex;
  flex-wrap: wrap;
  grid-column: 1 / -1;
  justify-content: space-between;
  gap: 0 0.75rem;
  margin: 0;
  padding: 0.4rem 1rem;
  background: var(--sign);
  color: #fbf6ec;
  font-size: 0.8rem;
  outline: none;
}
.banner b { color: var(--brass); font-family: var(--font-till) }
