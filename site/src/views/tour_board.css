.board { --background: var(--paper); grid-column: 1 / -1; font-size: 0.875rem }
b { display: inline-flex; align-items: center; gap: 0.5rem }
b :global(svg) { color: var(--tone) }
.booked { font-weight: 700; color: var(--success) }
.board :global(tr:has(.booked)) { --row-background: var(--success-soft) }
.prices { margin: 0 }
