.board { display: grid; gap: 0.6rem }

.stages, .lane { display: grid; grid-template-columns: 11rem 1fr 2.7fr 1.2fr 1fr }
.stages > *, .lane > * { min-width: 0; padding: 0.65rem }

.stages { position: sticky; top: 0; z-index: 2; margin-bottom: -0.5rem; background: var(--paper) }
.stages span { padding-block: 0.4rem }
.stages b { margin-inline-start: 0.5rem; font-family: var(--mono); color: var(--foreground) }

.stages, h4 {
  font-size: 0.75rem;
  font-weight: 700;
  letter-spacing: 0.08em;
  text-transform: uppercase;
  color: var(--muted-foreground);
}

.lane { border: 1px solid var(--border); border-radius: 10px; background: var(--card) }

.lane > header {
  display: flex;
  flex-direction: column;
  gap: 0.2rem;
  padding: 0.8rem;
  font-size: 0.87rem;
}

.contact-time { margin-top: 0.4rem }
.contact-time b { font-family: var(--mono) }
.tools { display: flex; gap: 0.25rem; margin-top: 0.4rem }
h3 { font-size: 1.1rem }

/* A gauge moves every second, and that mustn't paint a long pile again. */
.pile { border-inline-start: 1px solid var(--border); contain: content }
.queued { background: color-mix(in oklab, var(--paper) 45%, var(--card)) }

ul, ol { display: grid; gap: 0.5rem; margin: 0; padding: 0; list-style: none }
ol { grid-template-columns: repeat(auto-fill, minmax(min(14rem, 100%), 1fr)) }
.pile > button { margin-top: 0.5rem }

.aside { font-size: 0.85rem; color: var(--muted-foreground) }

.cut {
  display: flex;
  align-items: center;
  gap: 0.5rem;
  margin: 0.5rem 0;
  font-size: 0.78rem;
  color: var(--muted-foreground);
}

.cut::after { content: ""; flex: 1; border-top: 1px dashed var(--input) }

/* On a wide screen the stages are named once, above the lanes, and these are for screen readers. */
@media (width >= 1000px) {
  h4 { position: absolute; clip-path: inset(50%) }
}

@media (width < 1000px) {
  .stages, .bare { display: none }
  .lane { grid-template-columns: 1fr }
  .pile { border-inline-start: 0; border-top: 1px solid var(--border) }
  h4 { margin-bottom: 0.4rem }
  ul { grid-template-columns: repeat(auto-fill, minmax(min(14rem, 100%), 1fr)) }
}
