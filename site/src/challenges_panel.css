.rules { margin: 0.1rem 0 0.3rem; color: var(--muted-foreground); font-size: 0.8rem }

.terms { display: grid; line-height: 1.15; white-space: normal }
.terms small { color: var(--muted-foreground); font-size: 0.75rem }
.terms span { white-space: nowrap }

.challenges :global(:is(th, td):nth-child(n + 3)) { padding-left: 0.6rem }

.state { margin: 0; font-size: 0.8rem }
.entered { color: var(--red); font-weight: 700 }
.waiting { display: block; color: var(--muted-foreground); line-height: 1.15 }

.offer { display: flex; align-items: center; justify-content: space-between; gap: 0.1rem 0.5rem }
.offer button { width: 5.2rem }

@media (max-width: 36rem) {
  .offer { flex-direction: column; align-items: start }
  .waiting { width: 5.6rem; font-size: 0.75rem; white-space: normal }
}
