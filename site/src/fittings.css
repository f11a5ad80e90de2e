.fitting {
  position: absolute;
  translate: -50% -50%;
  min-width: 0;
  min-height: 0;
  padding: 0;
  border: 0;
  border-radius: 8px;
  background: none;
  box-shadow: none;
  cursor: pointer;
}

.peg-button { border-radius: 50% }

.fitting:is(:hover, :focus-visible, [aria-expanded="true"]) {
  background: #ffffff26;
  outline: 2px solid var(--cream);
  outline-offset: 0;
}

.peg-icon { flex: none; width: 2.6rem; height: 1.9rem; border-radius: 6px; background: var(--teal) }

.menu-title { margin: 0; padding: 0.3rem 0.6rem; font-weight: 700 }
.choice { display: grid; flex: 1; line-height: 1.25; text-align: start }
.choice small { color: var(--muted-foreground) }
.cost { margin-left: 1rem; font-weight: 600; white-space: nowrap }

.fractions { display: flex; flex-wrap: wrap; gap: 0 0.6rem; font-size: 0.75rem; line-height: 1.3 }
.fractions span { white-space: nowrap }
.wanted { max-width: 21rem; margin: 0; padding: 0.3rem 0.6rem }

/* A preview goes under its choice's name, and wraps rather than widen the menu. */
.preview { contain: inline-size; flex-basis: 100%; order: 1; padding-left: 2.25rem }
.peg-icon ~ .preview { padding-left: 3.1rem }
.met { color: var(--good); font-weight: 700 }

:global([role="menuitemradio"]):has(.preview) {
  flex-wrap: wrap;
  row-gap: 0.1rem;
  padding-block: 0.3rem;
  border-top: 1px solid var(--border);
  border-radius: 0;
}

/* This shows only for someone who reaches it with the Tab key. */
.skip { position: absolute; top: 0.5rem; left: 0.5rem }
.skip:not(:focus) { opacity: 0; pointer-events: none }
