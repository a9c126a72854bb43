h2 { outline: none; overflow-wrap: anywhere }

.wordings { display: grid; gap: 0.5rem; margin: 0; padding: 0; list-style: none }
li { margin: 0 }

.wordings button {
  display: grid;
  gap: 0.2rem;
  padding: 0.6rem 0.8rem;
  border: 1px solid var(--input);
  border-radius: var(--radius);
  overflow-wrap: anywhere;
}

.wordings button:hover { background: var(--accent) }
