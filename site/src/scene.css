.scene { position: relative }
.scene > svg { display: block; width: 100%; user-select: none }

/* An entry can make the panels taller than the window, and the board should stay in view. */
@media (width > 62rem) {
  .scene { position: sticky; top: 0.5rem }
}

.frame, .post { fill: var(--dark-wood) }
.felt { fill: var(--teal) }
.paper, .cream { fill: var(--cream) }
.red { fill: var(--red) }
.chute { fill: var(--gold); stroke: #0a262b; stroke-width: 2 }
.counter { fill: var(--red) }
.counter-top { fill: var(--wood) }

.price-sign {
  fill: var(--cream);
  font: 700 19px var(--font-heading);
  text-anchor: middle;
}

.bulb { fill: #ffe9a3 }

.shelf > path { stroke: #b97c49; stroke-width: 6 }
.shelf > text { fill: #bfe3dd; font-size: 13px }
