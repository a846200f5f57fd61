.transcript { display: grid; gap: 0.4rem; margin-top: 0.75rem }
.line { display: grid; gap: 0.3rem 1.25rem }
.divider {
  display: flex;
  align-items: center;
  justify-content: space-between;
  min-height: 2.2rem;
  margin-top: 0.5rem;
  border-top: 1px solid var(--rule);
}

.margin { display: grid; gap: 0.3rem; align-content: start }
.note { display: grid; margin: 0; padding: 0.35rem 0.65rem; border-left: 3px solid; border-radius: 0 6px 6px 0; font-size: 0.8rem }
.note span { color: var(--foreground) }
.note.success { background: var(--success-soft) }
.note.warning { background: var(--warning-soft) }
.note.danger { background: var(--destructive-soft) }

.moral { margin: 0.5rem 0 0; padding-top: 0.8rem; border-top: 1px solid var(--rule); font: italic 1.1rem var(--font-heading) }

@media (min-width: 44rem) {
  .line { grid-template-columns: minmax(0, 1fr) 15rem }
}
