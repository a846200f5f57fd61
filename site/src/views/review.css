.debrief, .column { display: grid; grid-template-columns: minmax(0, 1fr); gap: 1rem; align-content: start }

.headline { display: grid; align-items: center; padding: 0; overflow: hidden }
.summary { padding: 0.9rem 1rem }
.summary h1 { margin: 0.1rem 0 0.3rem; font-size: 2.3rem; line-height: 1.1 }
.outcome { margin: 0 0 0.9rem; font-size: 1rem }

.secrets { display: flex; flex-wrap: wrap; gap: 0.5rem 2.5rem; margin: 0.6rem 0 0.8rem }
dt { color: var(--muted-foreground); font-size: 0.8rem }
dd { margin: 0; font: 600 1.15rem var(--font-heading) }
.answer { margin: 0 0 0.6rem }

@media (min-width: 60rem) {
  .debrief, .headline { grid-template-columns: 20rem minmax(0, 1fr); column-gap: 1rem }
  .headline { grid-column: 1 / -1 }
}
