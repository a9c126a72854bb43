.next { display: grid; grid-template-columns: 1fr 1fr; gap: 1rem 2rem }

.summary {
  display: grid;
  grid-template-columns: minmax(0, 1fr) auto;
  align-content: space-between;
  gap: 0.7rem 1rem;
}

button { align-self: start; min-height: 2.7rem }
header { grid-column: 1 / -1 }

ul {
  grid-column: 1 / -1;
  display: flex;
  flex-wrap: wrap;
  gap: 0.3rem 2rem;
  max-height: 5.5rem;
  margin: 0;
  padding: 0;
  overflow: auto;
}

li { display: flex; align-items: center; gap: 0.5rem; margin: 0 }

@media (width < 800px) {
  .next { grid-template-columns: minmax(0, 1fr) }
}
