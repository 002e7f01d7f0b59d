.notebook { gap: 0.7rem }
.topic { display: grid; grid-template-columns: 1fr auto; align-items: baseline; padding-top: 0.7rem; border-top: 1px solid var(--border) }
h3 { margin: 0; font: 700 0.72rem var(--font-sans); letter-spacing: 0.06em; text-transform: uppercase; color: var(--muted-foreground) }
p { grid-column: 1 / -1; margin: 0; overflow-wrap: anywhere }
p, button { font-size: 0.9rem }
