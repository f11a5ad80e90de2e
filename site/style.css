@import "stet/look";

@palette { color: #c2332b; gray: warm }

:root {
  --night: #1c1b3a;
  --red: #c2332b;
  --cream: #fff6e2;
  --gold: #f3c35a;
  --teal: #14424a;
  --wood: #8a5330;
  --dark-wood: #5b321c;
  --ink: #2e2019;
  --good: #1d6f5c;
  --font-heading: Rockwell, "Roboto Slab", Georgia, "DejaVu Serif", serif;
  --radius: 10px;
  color-scheme: light;
}

body {
  min-height: 100dvh;
  background: linear-gradient(var(--night), #37295a 60%, #69375e) fixed var(--night);
}

.panel {
  padding: 0.75rem 1rem;
  border-radius: 14px;
  background: var(--cream);
  color: var(--ink);
  box-shadow: 0 3px 0 #0004;
}

/* The data tables sit directly on a panel's paper, and are tighter than usual. */
.plain-table { --row-background: var(--cream); border: 0; border-radius: 0; background: none }
.plain-table :is(th, td) { height: auto; padding: 0.2rem 0.35rem; background: var(--cream) }

h2 { font-family: var(--font-heading) }

/* On the right, a toast could come between a press and the stock table. */
@media (width > 62rem) {
  .toasts { --toasts-inset: auto auto 1rem 1rem }
}

@media (max-width: 36rem) {
  .plain-table :is(th, td) { padding-inline: 0.12rem; font-size: 0.8rem }
  .plain-table th * { white-space: normal }
}
