.transport { display: flex; align-items: center; gap: 8px; padding: 10px 16px 0 12px }
button { flex: none; width: 40px; height: 40px; border: 0; border-radius: 50%; color: var(--background); background: var(--foreground) }
button :global(svg) { fill: currentColor }
input { flex: 1; min-width: 0; margin: 0 }
