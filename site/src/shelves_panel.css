.name { display: flex; align-items: center; gap: 0.5rem }
.lines { display: grid; line-height: 1.15 }
.lines small { color: var(--muted-foreground); font-size: 0.75rem }

.stepper { display: flex; align-items: center; gap: 0.2rem; min-width: 0; margin: 0; padding: 0; border: 0 }
.stepper input { width: 3rem; min-height: 0; height: 1.8rem; padding: 0; text-align: center }
.stepper input:invalid { outline: 2px solid var(--red) }

/* If this column's width followed its badges, the steppers would move. */
.risk-room { display: block; width: 3.25rem }
.shelf-risk { margin: 0 }

footer { display: flex; flex-wrap: wrap; align-items: center; gap: 0.4rem 1rem; margin-top: 0.5rem }
footer p { flex: 1 1 14rem; margin: 0; color: var(--muted-foreground); font-size: 0.8rem }

@media (max-width: 36rem) {
  .name { gap: 0.15rem; font-size: 0.8rem }
  .name :global(.prize-icon) { width: 1.3rem }
  .odds b { font-size: 0.72rem }
  .stepper { gap: 0.1rem }
  .stepper input { width: 2.3rem }
  .risk-room { width: 2.75rem }
  .shelf-risk { padding-inline: 0.25rem }
}

@media (max-width: 22rem) {
  .name :global(.prize-icon) { display: none }
}
