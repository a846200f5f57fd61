.remedies { --background: var(--paper) }
.remedies :global(tr:has(.best)) { --row-background: var(--success-soft) }
