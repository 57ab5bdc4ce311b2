form { display: grid; grid-template-columns: minmax(0, 1fr) 5.25rem; align-items: start; gap: 0.7rem 0.5rem }
label { align-content: start }
button { place-self: end stretch }
.whole { grid-column: 1 / -1 }
p { font-size: 0.85rem }
p:empty { position: absolute }
