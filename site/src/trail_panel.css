.trail { display: flex; flex-wrap: wrap; align-items: center; gap: 0.4rem 1rem; outline: 0 }
.words { flex: 1 1 15rem }
.goal { margin: 0.3rem 0 0; font-size: 0.9rem }

ol { display: flex; margin: 0; padding: 0; list-style: none }

/* Each stop is a dot, with the stretch of road that leads to it. */
li { display: flex; flex: 1; align-items: center; margin: 0; color: #dccdb0 }
li::before { content: ""; flex: 1; border-top: 3px solid }
li::after { content: ""; width: 0.8rem; height: 0.8rem; border-radius: 50%; background: currentColor }
li:first-child { flex: none }
.reached { color: var(--red) }

.rosette::after { content: "★"; width: auto; background: none; font-size: 1.5rem; line-height: 0.7rem }
.rosette.reached::after { color: #d99a00 }
