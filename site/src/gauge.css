.gauge { display: grid; gap: 0.25rem; font-size: 0.82rem; color: var(--muted-foreground) }

.bar {
  display: flex;
  height: 0.5rem;
  overflow: hidden;
  border-radius: 3px;
  background: color-mix(in oklab, var(--foreground) 11%, transparent);
}

.bar span {
  display: grid;
  place-items: center;
  overflow: hidden;
  border-inline-end: 2px solid var(--card);
  background: var(--urgency);
  color: var(--console);
  font: 700 0.85rem var(--mono);
}

.bar .spent { background: color-mix(in oklab, var(--foreground) 35%, transparent) }
.bar .chasing { background: var(--chase) }
.large { font-size: 0.9rem }
.large .bar { height: 1.7rem }
.warning, .danger { font-weight: 600 }
