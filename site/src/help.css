.help { width: min(38rem, 100vw - 1.5rem); max-width: none }
.stack { --gap: 0.6rem }
ul { margin: 0 }
h3 { margin-top: 0.4rem }
h2 { outline: none }
