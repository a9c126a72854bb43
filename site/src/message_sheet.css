.message { width: min(36rem, 100vw); max-width: none }
.message[open] { display: flex; flex-direction: column; gap: 0.9rem }
.message > :global(*) { flex: none; margin: 0 }

header { display: flex; align-items: center; gap: 0.7rem }
.end { margin-inline-start: auto }
h3 { padding-top: 0.9rem; border-top: 1px solid var(--border); font-size: 0.95rem }

figure {
  padding: 1rem;
  border-top: 3px solid var(--urgency);
  border-radius: 3px 3px 8px 8px;
  background: var(--paper);
}

blockquote {
  margin: 0;
  padding: 0;
  border: 0;
  font-size: 1.2rem;
  color: inherit;
  overflow-wrap: anywhere;
}

figcaption { margin-top: 0.6rem; font-size: 0.83rem; color: var(--muted-foreground) }
.void blockquote { text-decoration: line-through; color: var(--muted-foreground) }

ul, ol { margin: 0; padding: 0; list-style: none }
li { margin: 0 }

.trails { display: grid; gap: 0.6rem }
.trails > li { display: grid; grid-template-columns: 5.5rem 1fr; align-items: center; gap: 0.5rem }
.trails > li > :global(.timing) { grid-column: 2; margin-top: -0.3rem }
.trails > li > button { grid-column: 2; justify-self: start }
.trails ol { display: flex; flex-wrap: wrap; gap: 0.4rem 1.4rem }

.trails ol li {
  position: relative;
  display: grid;
  padding: 0.3rem 0.6rem;
  border: 1px solid var(--warning-mark);
  border-radius: var(--radius);
  font-size: 0.87rem;
}

.trails ol li + li::before {
  content: "→";
  position: absolute;
  inset-inline-start: -1.2rem;
  top: 28%;
}

.trails ol [data-answer="acknowledged"] {
  border-color: var(--success-mark);
  background: var(--success-soft);
}

.trails ol .outdated {
  border-color: var(--border);
  background: none;
  color: var(--muted-foreground);
}

.outdated b { text-decoration: line-through }
.trails ol .pending { border: 1px dashed var(--input) }
.trails ol .chasing { border-color: var(--chase); color: var(--chase) }
.trails small { color: inherit }
