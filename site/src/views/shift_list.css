.shifts {
  display: grid;
  grid-template-columns: repeat(auto-fit, minmax(min(24rem, 100%), 1fr));
  gap: 0.75rem 3rem;
  align-items: center;
  margin-bottom: 1.25rem;
}
h2 { margin: 0; font: 600 1.45rem var(--font-heading) }
p { margin: 0 }

form { display: grid; grid-template-columns: minmax(0, 1fr) auto; gap: 0.2rem 0.5rem; max-width: none; margin: 0 }
input { width: 100%; font-family: var(--font-till) }
form button { align-self: end }
form p { grid-column: 1 / -1; font-size: 0.8rem }

.begun { display: grid; grid-column: 1 / -1; grid-template-columns: repeat(auto-fill, minmax(min(18rem, 100%), 1fr)); gap: 0 3rem }
.begun li { display: flex; align-items: center; justify-content: space-between; gap: 1rem; padding-block: 0.5rem; border-top: 1px solid var(--rule) }
.begun a { font: 700 1rem var(--font-till) }
