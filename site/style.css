@import "stet/look";

@palette { color: #f0b95a; gray: warm }

:root:has(.dark) {
  --font-heading: "Iowan Old Style", "Palatino Linotype", Palatino, Georgia, "Liberation Serif", serif;
  --background: #0d1311;
  --foreground: #f4ead5;
  --card: #151d1a;
  --popover: #1a2420;
  --muted: #1f2a25;
  --accent: #26332d;
  --muted-foreground: #a9b8ab;
  --border: #28342e;
  color-scheme: dark;

  /* A scrollbar that came and went would resize the canvases without resizing the window. */
  scrollbar-gutter: stable;
}

.page { display: block; max-width: 1560px; margin: auto; padding: 0 clamp(10px, 2vw, 24px) 3rem; border: 0 }

h1, h2 { font-family: var(--font-heading); font-weight: 500 }
h1 { font-size: clamp(1.2rem, 4vw, 1.8rem) }
h2 { font-size: 1.25rem }

.masthead { display: flex; align-items: center; justify-content: space-between; gap: 0.5rem; padding: 0.8rem 0 }
.masthead hgroup { display: flex; flex-flow: row wrap; align-items: baseline; gap: 0 1rem }
.toolbar { display: flex; align-items: center; gap: 0.15rem }

@media (max-width: 560px) {
  .masthead { flex-wrap: wrap; gap: 0.1rem }
  .masthead hgroup { display: contents }
  .masthead hgroup p { order: 1; width: 100%; font-size: 0.8rem }
  .toolbar { gap: 0 }
}

main { display: grid; grid-template-columns: minmax(0, 1fr); align-items: start; gap: 1rem }

@media (min-width: 980px) {
  main { grid-template-columns: minmax(0, 1fr) 22rem; grid-template-rows: auto auto 1fr }
  .notebook { grid-row: span 3 }
}

.theater, .notebook { overflow: hidden; border: 1px solid var(--border); border-radius: 14px; background: var(--card) }
.notebook { padding: 0.5rem 1rem 1rem }
.notebook [role=tabpanel] { padding-top: 0.9rem }
.hint { color: var(--muted-foreground); font-size: 0.85rem }

.findings, .yields { --gap: 0.6rem; min-width: 0; padding: 0.75rem 0.25rem }
.swatch { display: inline-block; flex: none; width: 1.1em; height: 0.65em; margin-inline-end: 0.45em; border-radius: 1em 1em 0.2em 0.2em }
