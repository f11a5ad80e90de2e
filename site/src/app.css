.page { max-width: 88rem; margin: 0 auto; padding: 0 1.25rem 0.5rem; background: none }

header {
  display: flex;
  flex-wrap: wrap;
  align-items: center;
  gap: 0.25rem 1rem;
  padding: 0.7rem 0;
  color: var(--cream);
}

h1 { margin: 0 auto 0 0; color: var(--gold); font-size: 1.65rem; font-weight: 700 }

nav { display: flex; gap: 0.1rem }
nav button { padding-inline: 0.55rem; border: 0; background: none; box-shadow: none; color: inherit }
nav button:hover { background: #ffffff1f }

.till { min-width: 11rem; margin: 0; text-align: end }
.till strong { color: var(--gold); font: 700 1.5rem var(--font-heading) }

/* The picture is a square, and is as large as the window's height allows. */
main {
  display: grid;
  grid-template-columns: minmax(0, max(30rem, 100dvh - 5rem)) minmax(32rem, 1fr);
  align-items: start;
  gap: 1.25rem;
}

.panels { display: grid; grid-template-columns: minmax(0, 1fr); gap: 0.65rem }

.books { padding-top: 0.25rem }
.book { min-height: 19.5rem; margin: 0; padding: 0.4rem 0 0 }

@media (max-width: 62rem) {
  .page { max-width: 44rem; padding-inline: 0.5rem }
  main { grid-template-columns: minmax(0, 1fr); gap: 0.75rem }
}

/* On a phone the header's buttons keep only their icons, and share a row with the till, however full. */
@media (max-width: 36rem) {
  header { gap: 0; justify-content: space-between; padding: 0.4rem 0.25rem }
  h1 { flex-basis: 100%; font-size: min(1.65rem, 6.2vw); text-align: center }
  .till { display: flex; flex: 1; align-items: baseline; justify-content: end; gap: 0.25rem; min-width: 0; white-space: nowrap }
  .till strong { font-size: min(1.5rem, 6.2vw) }
  nav span { position: absolute; width: 1px; overflow: hidden; opacity: 0; white-space: nowrap }
  .books { padding-inline: 0.65rem }
  .books :global([role="tablist"]) { justify-content: space-between; gap: 0.3rem }
  .books :global([role="tab"]) { padding-inline: 0; font-size: min(0.85rem, 3.4vw) }
}
