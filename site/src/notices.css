.notice {
  position: absolute;
  top: 11%;
  left: 50%;
  z-index: 1;
  display: grid;
  gap: 0.5rem;
  width: min(20rem, 86%);
  outline: 0;
  translate: -50% 0;
  box-shadow: 0 0 0 4px var(--gold), 0 12px 40px #000a;
  animation: pin-up 0.25s ease-out;
}

h2 { display: flex; align-items: center; gap: 0.5rem; margin: 0; font-size: 1.2rem; font-weight: 700 }
p, dl, dd { margin: 0 }
dl { display: grid; gap: 0.1rem }
.aside { color: var(--muted-foreground); font-size: 0.85rem }

.verdict { padding: 0.35rem 0.6rem; border-radius: 8px; background: #f4e6c8; font-size: 0.85rem; line-height: 1.3 }
.verdict > b { font-size: 0.95rem }
.verdict ul { margin: 0.1rem 0 0; padding-left: 1rem }
.verdict li { margin: 0 }
.verdict.success { background: var(--good); color: var(--cream) }

.champion {
  padding: 0.35rem;
  border-radius: 8px;
  background: var(--gold);
  font: 700 1rem var(--font-heading);
  text-align: center;
}

.receipt-line { display: flex; justify-content: space-between; font-variant-numeric: tabular-nums }
.receipt-line dt { color: inherit; font: inherit }

.receipt-line:last-child {
  margin-top: 0.2rem;
  padding-top: 0.2rem;
  border-top: 2px solid var(--ink);
  font: 700 1.2rem var(--font-heading);
}

.rosette { position: absolute; top: -3.4rem; right: -1rem; width: 5rem; rotate: 12deg }

.holding, .lost-save {
  position: absolute;
  top: 1.8%;
  left: 50%;
  padding: 0.15rem 0.9rem;
  border: 2px solid var(--ink);
  border-radius: 1rem;
  background: var(--gold);
  color: var(--ink);
  font-weight: 700;
  white-space: nowrap;
  translate: -50% 0;
}

.lost-save { top: 0; width: 94%; line-height: 1.25; text-align: center; white-space: normal }

@keyframes pin-up {
  from { opacity: 0; scale: 0.92 }
}
