.schedule { display: grid; grid-template-columns: minmax(0, 1fr); gap: 0.6rem }
ul, ol, li, p, h3 { margin: 0; padding: 0; list-style: none }

.meeting, .outing { padding: 0.8rem 1rem; border-radius: var(--radius); break-inside: avoid }
.meeting { background: var(--sand); border: 1px solid transparent }
.meeting .stop:nth-child(2) { font-size: 1rem; font-weight: 700 }

.outing {
  display: grid;
  grid-template-columns: minmax(0, 1fr) 16.5rem;
  gap: 0.6rem 1rem;
  border: 1px solid var(--border);
  border-inline-start: 5px solid var(--tone);
}

.about { display: grid; gap: 0.35rem; align-content: start }
.about p { font-size: 0.85rem; color: var(--muted-foreground) }
h3, .escort, .aside, .members li { display: flex; align-items: center; gap: 0.4rem }
h3 { font-size: 1.2rem }
h3 :global(svg) { color: var(--tone) }
.aside { padding-inline: 1rem; color: var(--muted-foreground) }
.aboard { font-weight: 600; color: var(--foreground); overflow-wrap: anywhere }
.aboard :global(svg) { flex: none }
.ride { display: flex; align-items: center }
.schedule .cost { font-size: 0.85rem; font-weight: 600; color: var(--foreground) }
.members { display: flex; flex-wrap: wrap; gap: 0.3rem 0.8rem; font-size: 0.9rem }
.members :global(.avatar) { width: 1.5rem; height: 1.5rem }

.stops { display: grid; gap: 0.1rem; align-content: start; font-size: 0.875rem }
.stops li { display: grid; grid-template-columns: minmax(0, 1fr) 5.1rem 5.1rem; align-items: baseline }
.meeting .stops li { column-gap: 0.8rem }
.stops li > span + span { text-align: end; white-space: nowrap; font-variant-numeric: tabular-nums }
.clocks { font-size: 0.7rem; font-weight: 700; letter-spacing: 0.06em; text-transform: uppercase; color: var(--muted-foreground) }

@media (width < 40rem) {
  .outing { grid-template-columns: minmax(0, 1fr) }
  .meeting .stop:nth-child(2) > :first-child { grid-column: 1 / -1 }
  .meeting .stop .ship-time { grid-column: 2 }
}
