form { display: grid; grid-template-columns: minmax(0, 1fr) 5.25rem; align-items: end; gap: 0.7rem 0.5rem }
.whole { grid-column: 1 / -1; justify-self: stretch }
p { font-size: 0.85rem }
p:empty { position: absolute }
