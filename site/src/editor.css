.editor { width: min(44rem, 100vw - 1.5rem); max-width: none }
form { max-width: none }

/* The buttons stay in reach when the form is taller than the window. */
footer { position: sticky; bottom: -1.6rem; padding-bottom: 0.9rem; margin-bottom: -0.9rem; background: var(--popover) }

.outcome { display: grid; gap: 0.4rem; padding: 0.6rem 0.9rem; border-radius: var(--radius); background: var(--paper) }
