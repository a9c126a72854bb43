.timing {
  display: flex;
  flex-wrap: wrap;
  align-items: center;
  gap: 0.1rem 0.5rem;
  font-size: 0.8rem;
  color: var(--muted-foreground);
}

.needed { font-weight: 600; color: var(--foreground) }
