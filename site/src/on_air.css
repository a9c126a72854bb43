.on-air {
  display: grid;
  grid-template-columns: minmax(0, 1fr) 25rem;
  gap: 0.9rem 1.5rem;
  outline: none;
  scroll-margin: 5rem;
}

header, .also-listening { grid-column: 1 / -1 }

.also-listening { padding: 0.5rem 0.8rem; border: 1px solid var(--lamp); border-radius: 8px }
.also-listening b { margin-inline-start: 0.6rem; color: var(--lamp) }

.lamp {
  width: fit-content;
  padding: 0.1rem 0.55rem;
  border-radius: 4px;
  background: #d42a1e;
  color: #fff;
  box-shadow: 0 0 1rem #ff4a3a88;
}

.overtime b { color: #ff8577; text-shadow: none }

.stage {
  display: grid;
  align-content: space-between;
  gap: 1.2rem;
  min-height: 14rem;
  padding: 1.1rem 1.25rem;
  border-radius: 8px;
  background: #0a1413;
}

.stage button { min-height: 2.7rem; padding-inline: 1.1rem }
.up-next { display: grid; gap: 0.5rem }
.preview { font-size: 1.3rem; color: var(--muted-foreground); overflow-wrap: anywhere }

.stop h3 { font-size: 2rem; color: #ff8577 }
.stop p { font-size: 1.15rem }

.order { display: flex; flex-direction: column; gap: 0.6rem }
.order > button { margin-top: auto }

ul { max-height: 13rem; margin: 0; padding: 0; overflow: auto; list-style: none }

li {
  display: flex;
  flex-wrap: wrap;
  align-items: center;
  justify-content: end;
  gap: 0.2rem 0.5rem;
  margin: 0;
  padding: 0.35rem 0;
  border-top: 1px solid #ffffff14;
}

.stage .row > :global(.timing), .times { flex-basis: 100% }
.times { display: flex; align-items: center; justify-content: space-between; gap: 0.5rem }
li small { margin-inline-start: auto; color: var(--muted-foreground) }

@media (width < 900px) {
  .on-air { grid-template-columns: minmax(0, 1fr) }
  .stage { padding: 0.8rem }
  .stage button { flex: 1 1 auto }
}

@media (hover: hover) {
  [aria-keyshortcuts]::after {
    content: attr(aria-keyshortcuts) / "";
    padding: 0 0.35rem;
    border: 1px solid;
    border-radius: 4px;
    font: 0.75rem/1.5 var(--mono);
    opacity: 0.65;
  }
}
