canvas { display: block; width: 100%; height: max(220px, 31vh) }

.key { display: flex; flex-wrap: wrap; gap: 0.2rem 1.25rem; margin: 0; padding: 0.4rem 18px 0.8rem; color: var(--muted-foreground); font-size: 0.8rem }
.key li { display: flex; align-items: center; gap: 0.45rem; margin: 0 }
.key span { background: var(--foreground) }
.dot { width: 7px; height: 7px; border-radius: 50% }
.line { width: 22px; height: 2.5px }
.guess { opacity: 0.35 }
.key .band { width: 22px; height: 12px; background: rgb(255 214 130 / 0.25) }
