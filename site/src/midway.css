.walker { transition: translate var(--beat) ease-in-out }
.declined { opacity: 0.55 }
.parade { transition-timing-function: linear; animation: appear 0.5s }

.held-marble { stroke: #fff; stroke-width: 1.5 }
.halo { fill: #fff6c9; stroke: var(--gold); stroke-width: 4; stroke-dasharray: 4 5 }

.paid {
  fill: var(--good);
  font: 700 17px var(--font-heading);
  text-anchor: middle;
  opacity: 0;
  animation: rise 1.1s ease-in;
}

.chalkboard rect { fill: #26332f; stroke: var(--wood); stroke-width: 7 }
.chalkboard text { fill: var(--cream); font: italic 19px var(--font-heading); text-anchor: middle }

.far { fill: #b58fb0; opacity: 0.55 }
.wheel { stroke: #b58fb0; stroke-width: 2.5; animation: turn 50s linear infinite }
.wheel circle { fill: none }

@keyframes rise {
  from { opacity: 1 }
  to { translate: 0 -22px }
}

@keyframes appear {
  from { opacity: 0 }
}

@keyframes turn {
  to { rotate: 360deg }
}

@media (prefers-reduced-motion: reduce) {
  .wheel { animation: none }
  .walker { transition: none }
}
