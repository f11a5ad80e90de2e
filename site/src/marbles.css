.marble { stroke: #fff; stroke-width: 1.5 }
.glint { fill: #fff; stroke: none }

.tally { fill: var(--cream); font-size: 13px; font-weight: 700; text-anchor: end }

.flash { fill: #ffe9a3; opacity: 0; animation: flash 0.6s ease-out }

@keyframes flash {
  from { opacity: 0.7 }
}
