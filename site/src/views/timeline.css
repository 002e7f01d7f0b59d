.timeline { overflow-x: auto; break-inside: avoid }
svg { display: block; width: 100%; min-width: 32rem }
text { font-size: 11.5px; text-anchor: middle; fill: currentColor }
.legend { font-weight: 700; text-anchor: start }
.hint { display: none }
.grid { stroke: var(--border) }

.strand path { fill: none; stroke: var(--tone); stroke-width: 3.5; stroke-linecap: round }
.strand circle { fill: var(--tone) }
.lunch { --tone: #a08a68 }
.block { fill: var(--tone); fill-opacity: 0.12; stroke: var(--tone) }
.name, .title { stroke: var(--paper); stroke-width: 4; stroke-linejoin: round; paint-order: stroke }
.name { stroke-width: 8 }
.title { font-size: 12px; font-weight: 700 }

.margin rect { fill: var(--coral); fill-opacity: 0.15 }
.margin path { stroke: var(--coral); stroke-width: 2.5 }

@media screen and (width < 35rem) {
  .hint { display: block; margin-top: -0.75rem }
}
