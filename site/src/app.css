.masthead {
  display: flex;
  flex-wrap: wrap;
  align-items: center;
  gap: 0.5rem;
  padding: 0.7rem var(--gutter);
  background: var(--console);
}

h1 { display: flex; align-items: center; gap: 0.45rem; margin-inline-end: auto; font-size: 1.1rem }
h1 span { font-weight: 400; color: var(--muted-foreground) }
h1 :global(svg) { color: var(--lamp) }
.clock { margin-inline-end: 0.6rem; font-family: var(--mono); color: var(--lamp) }

main { display: grid; gap: 0.9rem; max-width: none; padding: 1rem var(--gutter) 4rem }
main > :global(*) { min-width: 0 }
