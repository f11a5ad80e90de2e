.price { display: grid; grid-template-columns: auto 1fr 5.2rem; align-items: center; gap: 0.75rem }
.price input { width: 100%; min-width: 0 }
strong { font: 700 1.4rem/1.1 var(--font-heading); text-align: end }

.margin { margin: 0.3rem 0 0.6rem }

ul { margin: 0; padding: 0; list-style: none }

li {
  display: flex;
  align-items: center;
  gap: 0.75rem;
  margin: 0;
  padding: 0.6rem 0;
  border-top: 1px solid var(--border);
}

li > svg { flex: none; width: 2.8rem }
.about { flex: 1 }
.about p { margin: 0; font-size: 0.82rem; line-height: 1.3 }
.share, small { color: var(--muted-foreground); font-size: 0.8rem }
.tempted { display: grid; justify-items: end; white-space: nowrap }
