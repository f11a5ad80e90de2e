.streams { fill: none; stroke: #7fe0d2; stroke-linecap: round; opacity: 0.2 }
.streams path { transition: stroke-width 0.4s }

.peg { stroke: #0a262b; stroke-width: 1.5; stroke-linejoin: round }
.brass { fill: var(--gold) }
.deflector { fill: #ff8166 }
.ramp { fill: #b9a4ff }
.shine { fill: var(--cream); stroke: none }

.pocket { fill: #2b6a70; stroke: var(--gold); stroke-width: 1.5 }
.unreachable { opacity: 0.45 }

.posted { fill: var(--ink); font-weight: 700; text-anchor: middle }
.posted path { stroke: var(--ink); stroke-width: 1.5 }
