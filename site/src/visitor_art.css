.person { stroke: var(--ink); stroke-width: 1.3; stroke-linecap: round; stroke-linejoin: round }
.eye { fill: var(--ink); stroke: none }
.line { fill: none }

.reader .coat { fill: #4f7fd1 }
.chaser .coat { fill: #ee6c92 }
.follower .coat { fill: #4aa56b }
