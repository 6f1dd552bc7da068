.help { width: 46rem; max-width: calc(100vw - 1.5rem) }
header { display: flex; align-items: center; justify-content: space-between }
h2 { margin: 0; font-size: 1.5rem }
.columns { --column-width: 14rem; --gap: 2rem }
.stack { --gap: 0.8rem; align-content: start }
strong { color: #ffd391 }
