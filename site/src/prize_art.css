.prize {
  stroke: var(--ink);
  stroke-width: 1.2;
  stroke-linejoin: round;
  stroke-linecap: round;
}

.dark { fill: var(--ink); stroke: none }

.prize-icon { flex: none; width: 1.75rem; height: 1.75rem }
