.to-pick { padding-top: 0.75rem; border-top: 1px solid var(--border) }
h2 { margin: 0 0 0.25rem }

/* A long list scrolls, so that it can't push the chosen mushroom's readings far from the form. */
ul { max-height: calc(6.5 * 40px); margin: 0 -0.4rem; padding: 0; overflow-y: auto; list-style: none }
li { margin: 0 }
button { display: flex; align-items: center; gap: 0.5rem; width: 100%; min-height: 40px; padding: 0 0.4rem; border-radius: 8px; outline-offset: -2px }
button:hover { background: var(--muted) }
.name { flex: 1; min-width: 5rem; overflow: hidden; text-align: start; text-overflow: ellipsis; white-space: nowrap }
.muted { font-size: 0.8rem; text-align: end }
.badge { flex: none }
