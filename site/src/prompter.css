.prompter { display: grid; gap: 0.5rem; overflow-wrap: anywhere }
.procedure { font: 1.05rem/1.5 var(--mono); color: #a9c9c4 }
.body { font-size: clamp(1.35rem, 2.4vw, 1.9rem); line-height: 1.35 }

span { border-radius: 4px; transition: background 0.15s, color 0.15s, box-shadow 0.15s }
.now { background: var(--lamp); color: var(--console); box-shadow: 0 0 0 0.15em var(--lamp) }
