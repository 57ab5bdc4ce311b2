.yields :global(td.wrap) { min-width: 0 }
.yields :global(tbody tr:last-child) { font-weight: 600 }
small { display: block; color: var(--muted-foreground); font-size: 0.8rem; font-weight: 400 }
