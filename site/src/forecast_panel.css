.forecast {
  display: grid;
  grid-template-columns: auto minmax(0, 1fr);
  align-items: center;
  gap: 0.2rem 1rem;
}

dl { display: grid; gap: 0.3rem; margin: 0 }
dt { color: var(--muted-foreground); font-size: 0.85rem }

.figure { margin: 0; color: var(--good); font: 700 1.6rem/1.1 var(--font-heading) }
.uneasy { color: #9a5b00 }
.bad { color: var(--red) }

/* The stock table is below, so no height here may depend on the figures. */
svg { width: 100%; height: 6.25rem }
svg text { fill: var(--muted-foreground); font-size: 12px; text-anchor: middle }
.stocked { fill: #2f8f8a }
.ran-out { fill: var(--red) }
.axis { stroke: var(--muted-foreground) }

.chance { grid-column: 1 / -1; margin: 0; font-size: 0.9rem }
.chance b { display: inline-block; width: 3.3em; color: var(--good); font: 700 1.2rem var(--font-heading) }
.chance small { display: inline-block; color: var(--muted-foreground); font-size: 0.8rem }

.summary { grid-column: 1 / -1; margin: 0; color: var(--muted-foreground); font-size: 0.8rem }
.key { color: var(--red); font-weight: 600 }

.today path { stroke: var(--ink); stroke-width: 2 }
.today text { fill: var(--ink); font-weight: 700; stroke: var(--cream); stroke-width: 3; paint-order: stroke }
