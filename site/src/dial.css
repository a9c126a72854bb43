.dial {
  display: grid;
  grid-template-columns: fit-content(7rem) 1fr;
  align-content: start;
  align-items: center;
  gap: 0.3rem 0.8rem;
  padding: 0.6rem 0.9rem 0.7rem;
  overflow: hidden;
  border-radius: 8px;
  background: #0a1413;
  box-shadow: inset 0 0 2.5rem #ffc35c12, inset 0 0 0 1px #ffffff12;
}

b {
  overflow: hidden;
  font-size: 0.75rem;
  color: var(--muted-foreground);
  text-overflow: ellipsis;
  white-space: nowrap;
}

.scale { position: relative; grid-column: 2; height: 1.5rem }

.scale span {
  position: absolute;
  translate: -50%;
  font: 0.72rem var(--mono);
  color: var(--muted-foreground);
}

.scale span::after {
  content: "";
  position: absolute;
  top: 1.1rem;
  left: 50%;
  height: 200rem;
  border-left: 1px solid #ffffff1c;
}

.needle {
  position: absolute;
  top: 1.1rem;
  z-index: 1;
  height: 200rem;
  border-left: 2px solid #ff6a55;
  box-shadow: 0 0 8px #ff6a55;
}

.track {
  position: relative;
  height: 0.95rem;
  overflow: hidden;
  background: linear-gradient(#ffffff1c, #ffffff1c) center / 100% 1px no-repeat;
}

.track span {
  position: absolute;
  height: 100%;
  border: 1px solid #ffc35c80;
  border-radius: 3px;
  background: #0a1413;
}

.track .loaded { background: var(--lamp) }

/* There is room to name only every other tick. */
@media (width < 520px), (800px <= width < 1000px) {
  .scale span:nth-child(even) { color: transparent }
}
