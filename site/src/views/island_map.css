figure { margin: 0; overflow: hidden; background: var(--paper); border: 1px solid var(--border); border-radius: 16px }
figcaption { margin: 0; padding: 0.5rem 1rem; font-size: 0.8rem; color: var(--muted-foreground) }
.map { display: block; width: 100% }

.route { fill: none; stroke: var(--tone); stroke-width: 4.5; stroke-linecap: round; stroke-linejoin: round }
.homeward { stroke-dasharray: 0.1 8 }
.lunch { --tone: #33261f }

.pin > circle { fill: var(--tone); stroke: white; stroke-width: 2.5 }
.pin :global(svg) { width: 24px; height: 24px; color: white }
.pin text {
  font-size: 13.5px;
  font-weight: 700;
  text-anchor: middle;
  fill: #1d2f2a;
  stroke: #fffaebd9;
  stroke-width: 3.5;
  stroke-linejoin: round;
  paint-order: stroke;
}
