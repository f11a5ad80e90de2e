.room { display: grid; align-items: center; font-variant-numeric: tabular-nums }
.room > span, .room::after { grid-area: 1 / 1 }

/* It's bold, since the words that it stands in for may be. */
.room::after { content: attr(data-longest); font-weight: 700; visibility: hidden }
