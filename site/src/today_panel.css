.today { display: grid; gap: 0.4rem; outline: 0 }
.line { display: flex; flex-wrap: wrap; align-items: center; gap: 0.4rem 0.75rem; min-height: 2.25rem }

h2 { flex: 1 1 9rem; margin: 0; font-size: 1.15rem; font-weight: 700; line-height: 1.2 }
.news { flex: 1 1 14rem; margin: 0; font-size: 0.9rem; line-height: 1.25 }

/* Pause takes the very place of "Open the booth", so a second press there can't end the afternoon.
   It gets the focus too, so the page has no need to scroll anything else under the pointer. */
.go { width: 11.25rem; height: 2.5rem; padding: 0; font: 700 1.05rem var(--font-heading) }

.controls { display: flex; flex: 1 1 auto; gap: 0.3rem; min-width: 0; margin: 0; padding: 0; border: 0 }
.controls [aria-pressed="true"] { background: var(--teal); color: var(--cream) }

/* It can't be undone, so it's set apart. */
.pack-up { margin-inline-end: auto }

@media (max-width: 36rem) {
  h2 { font-size: 1.05rem }
  .go { flex-grow: 1 }
}
