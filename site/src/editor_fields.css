.words { position: relative }
.words small { position: absolute; top: 0; inset-inline-end: 0; color: var(--muted-foreground) }

/* Its lines are saved as one, so they all run in the direction of the first. */
textarea { min-height: 5.5rem; font-size: 1.1rem; unicode-bidi: isolate }

.deadline { display: flex; flex-wrap: wrap; align-items: end; gap: 0.3rem 0.5rem }
.deadline :global(input) { width: 8rem }
.deadline small { padding-bottom: 0.5rem; color: var(--muted-foreground) }

.choices {
  display: grid;
  grid-template-columns: repeat(auto-fill, minmax(8.5rem, 1fr));
  gap: 0.5rem;
}

.choice {
  display: grid;
  grid-template-columns: auto minmax(0, 1fr);
  align-content: start;
  align-items: center;
  gap: 0.1rem 0.45rem;
  padding: 0.5rem 0.6rem;
  border: 1px solid var(--border);
  border-radius: var(--radius);
  cursor: pointer;
}

.choice input { grid-area: 1 / 1; margin: 0 }
.choice b { grid-area: 1 / 2; color: var(--urgency, inherit) }
.choice small { grid-column: 1 / -1; overflow-wrap: anywhere }

.choice:has(:checked) {
  border-color: var(--urgency, var(--ring));
  background: color-mix(in oklab, var(--urgency, var(--ring)) 8%, transparent);
}
