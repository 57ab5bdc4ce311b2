.first-steps { display: grid; gap: 0.7rem; margin: 0; padding: 1rem 0 0 1.2rem; border-top: 1px solid var(--border); color: var(--muted-foreground) }
li { margin: 0; padding-left: 0.2rem }
li::marker { color: var(--primary); font-family: var(--font-heading) }
strong { color: var(--foreground) }
code { white-space: nowrap }
