.today { display: flex; flex-wrap: wrap; align-items: center; gap: 0.4rem 0.75rem; outline: 0 }
.words { flex: 1 1 13rem }

h2 { margin: 0; font-size: 1.15rem; font-weight: 700 }
.news { margin: 0; font-size: 0.9rem }

.go { padding: 0.6rem 1.1rem; font: 700 1.05rem var(--font-heading) }

/* These have a row to themselves, below where "Open the booth" was. Stet drops the second half of a
   double click, but only for half a second, and packing up can't be undone. */
.controls {
  display: flex;
  flex: 100%;
  flex-wrap: wrap;
  gap: 0.3rem;
  min-width: 0;
  margin: 0.2rem 0 0;
  padding: 0;
  border: 0;
}

.controls [aria-pressed="true"] { background: var(--teal); color: var(--cream) }
.pack-up { margin-inline-start: 1rem }

/* On a phone, "Open the booth" was at the start of that row, so Pack up now goes to its far end. */
@media (max-width: 36rem) {
  .pack-up { margin-inline-start: auto }
}
