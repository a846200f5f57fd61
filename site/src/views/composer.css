.composer { padding: 0.25rem 1rem 0.75rem; border-top: 1px solid var(--rule) }
.composer :global([role="tabpanel"]) { margin: 0; padding: 0 }
.advice { margin: 0.5rem 0; font-size: 0.8rem }

/* There's always room for three rows, so that the tabs stay put as the trainee goes through them. */
.choices {
  display: grid;
  grid-template-columns: repeat(auto-fill, minmax(max(9rem, 30%), 1fr));
  gap: 0.35rem;
  align-content: start;
  min-height: 7.45rem;
}
.choice {
  flex-wrap: wrap;
  row-gap: 0;
  justify-content: space-between;
  height: auto;
  min-height: 2.25rem;
  padding: 0.1rem 0.6rem;
  font-size: 0.82rem;
  line-height: 1.1;
  text-align: start;
  white-space: normal;
}
/* A name wraps first, and its verdict drops below it only if there's still no room. */
.name { flex: 1 }
.verdict { display: flex; flex: none }
.choice :global(.badge) { font-size: 0.68rem }
.choice[aria-pressed="true"] { border-color: #1d5c57; background: #1d5c57; color: #fff }

/* There's always room for the forecast, so that the choices stay put when the first is picked. */
.tray {
  display: flex;
  flex-wrap: wrap;
  align-content: center;
  align-items: center;
  gap: 0.2rem 0.6rem;
  min-height: 5.15rem;
  margin-top: 0.6rem;
  padding: 0.4rem 0.5rem;
  border-radius: 10px;
  background: var(--floor);
  font-size: 0.8rem;
}
.draft { flex: 1; min-width: 0 }
.draft :global(ul) { gap: 0.3rem }
.draft :global(li) { gap: 0; padding: 0; background: var(--paper) }
.count { white-space: nowrap }
.outlook { flex: 100%; order: -1 }

/* Six tabs don't fit across a phone, and nothing would show that the last was there. */
@media (max-width: 30rem) {
  .composer :global([role="tablist"]) { display: grid; grid-template-columns: repeat(3, 1fr); gap: 0 }
  .composer :global([role="tab"]) { justify-content: center }
}

/* Nor does a long move fit beside the count and the button, so those go below the turn. */
@media (max-width: 30rem) {
  .tray { justify-content: end; row-gap: 0.4rem }
  .draft { flex: 100% }
  .outlook { order: 0 }
}
