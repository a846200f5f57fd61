.report { display: grid; grid-template-columns: minmax(0, 1fr); gap: 1rem; max-width: 50rem }

h1 { margin: 0.1rem 0 0.3rem; font-size: 2.3rem; line-height: 1.1; outline: none }
p { margin: 0.3rem 0 }
.reason { margin: 0; font-size: 1rem }
.row, textarea { margin-top: 0.9rem }
textarea { width: 100%; font: 0.8rem/1.4 var(--font-till) }

.figures { display: flex; flex-wrap: wrap; gap: 0.6rem 2.25rem; margin: 0 }
dt { color: var(--muted-foreground); font-size: 0.8rem }
dd { margin: 0; font: 600 1.5rem var(--font-heading) }

.customers { --background: var(--paper) }

.habits li { display: flex; justify-content: space-between; gap: 1rem; padding-block: 0.5rem }
.habits li + li { border-top: 1px solid var(--rule) }
.habits b { white-space: nowrap }
