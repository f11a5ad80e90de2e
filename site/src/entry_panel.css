header { display: flex; flex-wrap: wrap; align-items: center; justify-content: space-between; gap: 0 1rem }
h2 { margin: 0; font-size: 1rem; font-weight: 700 }

.turns { display: flex; align-items: center; gap: 0.5rem; margin: 0; font-size: 0.9rem }
.turns span { font-variant-numeric: tabular-nums }
.turns progress { flex: none; width: 4rem; margin: 0 }

.name { display: flex; align-items: center; gap: 0.4rem }
.name :global(.prize-icon) { width: 1.3rem; height: 1.3rem }
.standing { margin: 0 }

@media (max-width: 36rem) {
  .contest { padding-inline: 0.65rem }
}
