.pairs { display: grid; grid-template-columns: repeat(auto-fit, minmax(11rem, 1fr)); gap: 0.9rem }
.pairs input, .pairs select { width: 100% }
