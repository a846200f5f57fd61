.warm { --level: #3d9468 }
.guarded { --level: #99a23d }
.impatient { --level: #df9428 }
.fuming { --level: #d1432f }

.meter { display: flex; flex: 100%; flex-wrap: wrap; justify-content: space-between; font-size: 0.8rem }
.pips { display: flex; flex: 100%; gap: 3px; margin-block: 0.35rem }
.pip { flex: 1; height: 0.55rem; border-radius: 2px; background: var(--rule); transition: background 0.5s }
.pip.lit { background: var(--level) }

.chart { display: flex; align-items: end; gap: 1px; height: 5rem; margin-block: 0.6rem 0.3rem; border-bottom: 1px solid var(--rule) }
.bar { flex: 1; border-radius: 2px 2px 0 0; background: var(--level) }
.starts-turn { margin-left: 5px }
