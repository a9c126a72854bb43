.masthead {
  display: flex;
  flex-wrap: wrap;
  align-items: center;
  gap: 0.5rem;
  padding: 0.7rem var(--gutter);
  background: var(--console);
}

h1 { display: flex; align-items: center; gap: 0.45rem; margin-inline-end: auto; font-size: 1.1rem }
h1 span { font-weight: 400; color: var(--muted-foreground) }
h1 :global(svg) { color: var(--lamp) }
.clock { margin-inline-end: 0.6rem; font-family: var(--mono); color: var(--lamp) }

main { display: grid; gap: 0.9rem; max-width: none; padding: 1rem var(--gutter) 4rem }
main > :global(*) { min-width: 0 }

.switcher {
  display: flex;
  flex-wrap: wrap;
  align-items: center;
  justify-content: space-between;
  gap: 0.4rem 1rem;
  border-bottom: 1px solid var(--border);
}

.switcher :global([role="tablist"]) { border: 0; box-shadow: none }
.screen { margin: 0; padding: 0 }

.sheet-of-paper {
  --background: var(--card);
  padding: 1rem;
  border: 1px solid var(--border);
  border-radius: 10px;
  background: var(--card);
}

.sheet-of-paper :global(td.wording) {
  min-width: min(22rem, 50vw);
  white-space: normal;
  overflow-wrap: anywhere;
}

@media (width < 600px) {
  .switcher { border: 0 }
  h1 { flex-basis: 100% }
  .masthead .primary { margin-inline-start: auto }
}
