.shifts {
  display: grid;
  grid-template-columns: repeat(auto-fit, minmax(min(24rem, 100%), 1fr));
  gap: 0.75rem 3rem;
  align-items: center;
  margin-bottom: 1.25rem;
}
h2 { margin: 0; font-size: 1.45rem }
p { margin: 0 }

form { display: grid; grid-template-columns: minmax(0, 1fr) auto; gap: 0 0.5rem; align-items: end; max-width: none; margin: 0 }
input { width: 100%; font-family: var(--font-till) }
form p { grid-column: 1 / -1; font-size: 0.8rem }

.begun { grid-column: 1 / -1 }
.begun li { display: flex; align-items: center; justify-content: space-between; gap: 1rem; padding-block: 0.5rem; border-top: 1px solid var(--rule) }
.begun li:last-child { padding-bottom: 0 }
.begun a { font: 700 1rem var(--font-till) }
