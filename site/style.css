@import "stet/look";

@palette { color: #c2332b; gray: warm }

:root {
  --night: #1c1b3a;
  --red: #c2332b;
  --cream: #fff6e2;
  --gold: #f3c35a;
  --teal: #14424a;
  --wood: #8a5330;
  --dark-wood: #5b321c;
  --ink: #2e2019;
  --font-heading: Rockwell, "Roboto Slab", Georgia, "DejaVu Serif", serif;
  --radius: 10px;
  color-scheme: light;
}

body {
  min-height: 100dvh;
  background: linear-gradient(var(--night), #37295a 60%, #69375e) fixed var(--night);
}
