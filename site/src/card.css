.slip {
  position: relative;
  display: flex;
  flex-direction: column;
  gap: 0.3rem;
  min-width: 0;
  margin: 0;
  padding: 0.5rem 0.6rem 0.5rem 0.7rem;
  border: 1px solid var(--border);
  border-top: 3px solid var(--urgency);
  border-radius: 3px 3px var(--radius) var(--radius);
  background: var(--popover);
  box-shadow: 0 1px 2px #0000000f;
}

.chasing {
  border-color: var(--chase);
  background: color-mix(in oklab, var(--chase) 7%, var(--popover));
}

[data-stage="drafted"] {
  border-style: dashed;
  border-color: var(--input);
  border-top-width: 1px;
  background: none;
  box-shadow: none;
}

[data-stage="acknowledged"] {
  border-top-color: var(--success-mark);
  background: none;
  box-shadow: none;
}

[data-stage="acknowledged"] .text { -webkit-line-clamp: 1; color: var(--muted-foreground) }

header, footer { display: flex; flex-wrap: wrap; align-items: center; gap: 0.2rem 0.4rem }
footer { justify-content: end; column-gap: 0.2rem; margin-top: auto }
footer small { margin-inline-end: auto; font-size: 0.78rem; color: var(--muted-foreground) }

/* The number's button covers the whole card, under the card's other buttons. */
.serial { width: auto; font: 700 1rem var(--mono) }
.serial::after { content: ""; position: absolute; inset: 0; cursor: pointer }
.slip:hover { box-shadow: 0 2px 8px #00000026 }
footer button { position: relative; padding-inline: 0.45rem; font-size: 0.82rem }
footer .ghost { color: var(--muted-foreground) }

.read-at { margin-inline-start: auto; font-size: 0.78rem; color: var(--muted-foreground) }
.length { color: var(--foreground) }

.text {
  display: -webkit-box;
  -webkit-box-orient: vertical;
  -webkit-line-clamp: 5;
  overflow: hidden;
  overflow-wrap: anywhere;
  font-size: 0.9rem;
  line-height: 1.35;
}

@media (prefers-reduced-motion: no-preference) {
  .slip { animation: arrive 0.35s ease-out }
}

@keyframes arrive { from { opacity: 0; translate: -1rem 0 } }
