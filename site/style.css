@import "stet/look";

@palette { color: #1d5c57; gray: warm }

:root {
  --font-heading: "Iowan Old Style", "Palatino Linotype", Palatino, Georgia, "Liberation Serif", serif;
  --font-till: ui-monospace, Menlo, Consolas, "Liberation Mono", monospace;
  --floor: light-dark(#f6efe2, #171614);
  --paper: light-dark(#fffdf8, #23211e);
  --rule: light-dark(#e3d8c3, #3b3832);
  --sign: #17433f;
  --brass: #e8b96f;
}

html, body { background: var(--floor) }

/* On a phone, scrolling to the latest turn leaves the customer's face in sight above it. */
html { scroll-padding-top: 50dvh }

.masthead {
  display: flex;
  align-items: center;
  gap: 1rem;
  padding: 0.6rem 1.25rem;
  background: var(--sign);
  border-bottom: 3px solid var(--brass);
  color: var(--brass);
}
.masthead a { font: 600 1.3rem/1.5rem var(--font-heading); color: #fbf6ec; text-decoration: none }
.masthead > :focus-visible { outline-color: var(--brass) }

main { max-width: 72rem; margin-inline: auto; padding: 1rem }

.panel { padding: 1rem; background: var(--paper); border: 1px solid var(--rule); border-radius: 12px }

.caption {
  margin: 0;
  font: 600 0.72rem/1.2rem var(--font-sans);
  letter-spacing: 0.09em;
  text-transform: uppercase;
}
main .caption { color: var(--muted-foreground) }

.bare { margin: 0; padding: 0; list-style: none }
