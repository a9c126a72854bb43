.urgency, .follow-up {
  font-size: 0.7rem;
  font-weight: 700;
  letter-spacing: 0.05em;
  text-transform: uppercase;
  white-space: nowrap;
}

.urgency { color: var(--urgency) }

.urgency[data-urgency="emergency"], .follow-up {
  padding: 0.05rem 0.4rem;
  border-radius: 4px;
  color: light-dark(#fff, #16110f);
  background: var(--urgency);
}

.follow-up { background: var(--chase) }

.no-answer {
  padding: 0 0.35rem;
  border: 1px solid var(--warning-mark);
  border-radius: 4px;
  font-size: 0.75rem;
  font-weight: 600;
  white-space: nowrap;
}

.mark {
  padding: 0 0.4rem;
  border: 1px solid var(--lateness);
  border-radius: 4px;
  font-size: 0.78rem;
  font-weight: 700;
  white-space: nowrap;
  color: var(--lateness);
}

.mark[data-mark="overdue"] { color: light-dark(#fff, #16110f); background: var(--lateness) }

.progress { height: auto; white-space: normal }
