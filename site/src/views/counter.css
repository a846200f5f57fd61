.desk { display: grid; grid-template-columns: minmax(0, 1fr); gap: 0.75rem; max-width: 90rem; padding: 0.75rem }

.who { display: grid; grid-template-columns: min(42%, 14rem) 1fr; align-items: center; padding: 0; overflow: hidden }
.nameplate { display: flex; flex-wrap: wrap; gap: 0 0.5rem; align-items: baseline; justify-content: space-between; padding: 0.6rem 1rem }
.nameplate h1 { margin: 0; font-size: 1.5rem }
.nameplate p { margin: 0; font-size: 0.8rem }

.talk { display: flex; flex-direction: column; min-height: 0; padding: 0 }
.chat {
  display: grid;
  gap: 0.35rem;
  align-content: start;
  max-height: 42dvh;
  padding: 1rem;
  overflow-y: auto;
  /* A shadow along the bottom shows that there's more to read. The first layer hides it at the end. */
  background:
    linear-gradient(var(--paper) 0 0) bottom / 100% 1.5rem no-repeat local,
    linear-gradient(#0000, #0003) bottom / 100% 1rem no-repeat;
}
.divider { margin-top: 0.5rem; scroll-margin-top: 0.5rem; text-align: center }
.prompt { max-width: 20rem; margin: 2rem auto 1rem; font: italic 1.05rem var(--font-heading); text-align: center }
div#next-step { outline: none }

.over { display: grid; justify-items: center; gap: 0.75rem; padding: 1.5rem; border-top: 1px solid var(--rule) }
.over p { margin: 0; font: italic 1.25rem var(--font-heading) }

.sidebar { display: grid; gap: 0.75rem; align-content: start }

@media (prefers-reduced-motion: no-preference) {
  .line { animation: appear 0.4s }
}
@keyframes appear {
  from { opacity: 0 }
}

@media (min-width: 68rem) {
  .desk {
    grid-template: "who talk policy" auto "notes talk policy" minmax(0, 1fr) / 17.5rem minmax(0, 1fr) 20rem;
    height: max(100dvh - 3rem, 36rem);
  }
  .who { grid-area: who; display: block }
  .talk { grid-area: talk }
  .notes { grid-area: notes }
  .policy { grid-area: policy }
  .sidebar { overflow-y: auto }
  .chat { flex: 1; max-height: none }
}
