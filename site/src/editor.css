.editor { width: min(44rem, 100vw - 1.5rem); max-width: none }
form { max-width: none }

/* The buttons stay in reach when the form is taller than the window. */
footer {
  position: sticky;
  bottom: -1.6rem;
  padding-bottom: 0.9rem;
  margin-bottom: -0.9rem;
  background: var(--popover);
}

.parts { display: grid; gap: 1.25rem }

.outcome {
  display: grid;
  align-content: start;
  gap: 0.6rem;
  padding: 0.9rem;
  border-radius: var(--radius);
  background: var(--paper);
}

@media (width >= 1000px) {
  .correcting { width: min(66rem, 100vw - 1.5rem) }
  .correcting .parts { grid-template-columns: minmax(0, 1fr) 23rem }
  .outcome :global(.effect) { flex-basis: 100% }
}
