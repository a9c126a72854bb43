.effects { margin: 0; padding: 0; list-style: none; font-size: 0.9rem }

li { display: flex; flex-wrap: wrap; gap: 0 0.7rem; margin: 0; padding: 0.35rem 0 }
li + li { border-top: 1px solid var(--border) }
b { min-width: 5rem }

.effect { margin-inline-start: auto; font-weight: 600 }
.chasing { color: var(--chase) }
