.editor { width: min(44rem, 100vw - 1.5rem); max-width: none }
form { max-width: none }

.outcome { display: grid; gap: 0.4rem; padding: 0.6rem 0.9rem; border-radius: var(--radius); background: var(--paper) }
