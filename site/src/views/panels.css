section { padding: 0.75rem 0.9rem; font-size: 0.85rem }
p { margin: 0.3rem 0 0 }

.clues { display: grid; grid-template-columns: auto 1fr; gap: 0.2rem 0.75rem; margin: 0.4rem 0 0 }
dt { color: var(--muted-foreground); font-weight: 400 }
dd { margin: 0 }
.known { border-radius: 3px; font-weight: 600; animation: highlight 3s }
@keyframes highlight {
  from { background: #e8b96f99 }
}

.entry { display: flex; flex-wrap: wrap; align-items: baseline; gap: 0.1rem 0.35rem; padding-block: 0.5rem }
.entry .badge { margin-left: auto }
.entry p { flex: 100%; margin: 0; font-size: 0.8rem }
.remedy, .promise + .promise { border-top: 1px solid var(--rule) }

.conditions { display: flex; flex: 100%; flex-wrap: wrap; gap: 0.1rem 0.8rem; font-size: 0.8rem }
.conditions li { position: relative; display: flex; align-items: center; gap: 0.25rem }
