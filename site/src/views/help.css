.opener { height: 1.5rem; min-height: 0; margin-left: auto; color: #fbf6ec }
.opener:hover { background: #fff2 }

p { color: var(--foreground) }
h2 { outline: none }
dl { display: block; padding: 0.4rem 0.9rem 0.8rem; border-radius: 8px; background: var(--floor) }
dt { margin-top: 0.4rem; color: var(--foreground); font-weight: 600 }
dd { margin: 0 }
