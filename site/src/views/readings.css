.readings { padding-top: 0.75rem; border-top: 1px solid var(--border); outline: none }
.readings :global(tr) { --row-background: var(--card) }
.readings :global(th) { background: var(--card) }
.readings :global(td.wrap) { min-width: 0 }
header { display: flex; align-items: center; margin-bottom: 0.5rem }
h2 { flex: 1; min-width: 0; margin: 0; overflow-wrap: anywhere }

.picking { display: flex; flex-wrap: wrap; gap: 0.5rem; margin-bottom: 0.5rem }
.picking p { width: 100%; margin: 0 }
.picking button { flex: 1; min-height: 40px }
