.tally {
  display: flex;
  flex-wrap: wrap;
  gap: 0 1.2rem;
  font-size: 0.9rem;
  color: var(--muted-foreground);
}

.chasing { font-weight: 700; color: var(--chase) }
[data-mark] { font-weight: 700; color: var(--lateness) }
