.day { display: grid; grid-template-columns: minmax(0, 1fr); gap: 1.25rem }
.figures { display: flex; flex-wrap: wrap; gap: 0.5rem 1rem; margin: 0 }
.figures > div { flex: 1 1 auto }
dt { font-size: 0.8rem; color: var(--muted-foreground) }
dd { margin: 0; font: 700 clamp(1.2rem, 4vw, 1.6rem) var(--font-heading) }
.parts { font: 0.8rem var(--font-sans); color: var(--muted-foreground) }

.offer { display: flex; flex-wrap: wrap; align-items: center; gap: 0.5rem 1rem; padding: 0.8rem 1rem; background: var(--sand); border-radius: var(--radius) }
.offer p { flex: 1 1 14rem; margin: 0 }
