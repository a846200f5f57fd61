.receipt {
  padding: 1.6rem 1.25rem;
  background: light-dark(#fff, #2a2824);
  font: 0.85rem/1.5 var(--font-till);
  /* This cuts teeth into the top and bottom edges. */
  mask:
    conic-gradient(from 135deg at top, #000 90deg, #0000 0) top / 14px 51% repeat-x,
    conic-gradient(from -45deg at bottom, #000 90deg, #0000 0) bottom / 14px 51% repeat-x;
}
h2, p { margin: 0; text-align: center }
h2 { font: 700 1.05rem/1.6 var(--font-till); letter-spacing: 0.12em; text-transform: uppercase }

.skills { display: grid; gap: 0.35rem; margin-block: 0.8rem; padding-block: 0.8rem; border-block: 1px dashed }
.item { display: flex; justify-content: space-between }
.slip { padding-left: 1ch; font-size: 0.74rem }
.hold { font-size: 0.74rem }
.total { font-size: 1.3rem }

.stamp {
  width: fit-content;
  margin: 1rem auto;
  padding: 0.1rem 0.8rem;
  border: 4px double;
  border-radius: 6px;
  font-size: 1.2rem;
  font-weight: 700;
  letter-spacing: 0.1em;
  text-transform: uppercase;
  rotate: -5deg;
}
.barcode {
  height: 2rem;
  margin: 0 1.5rem 0.4rem;
  background:
    repeating-linear-gradient(90deg, currentColor 0 2px, #0000 2px 7px),
    repeating-linear-gradient(90deg, currentColor 0 1px, #0000 1px 4px, currentColor 4px 6px, #0000 6px 17px);
}
