.chart { position: relative }
canvas { display: block; width: 100%; height: max(220px, 31vh); cursor: crosshair; touch-action: pan-y }

.dot-tip {
  position: absolute;
  left: clamp(5rem, var(--x), 100% - 5rem);
  width: max-content;
  max-width: 10rem;
  padding: 0.3rem 0.6rem;
  border-radius: 8px;
  color: var(--background);
  background: var(--foreground);
  font-size: 0.8rem;
  translate: -50% calc(-100% - 12px);
  pointer-events: none;
}

.dot-tip strong { display: block; overflow-wrap: anywhere }

.key { display: flex; flex-wrap: wrap; gap: 0.2rem 1.25rem; margin: 0; padding: 0.4rem 18px 0.8rem; color: var(--muted-foreground); font-size: 0.8rem }
.key li { display: flex; align-items: center; gap: 0.45rem; margin: 0 }
.key span { background: var(--foreground) }
.dot { width: 7px; height: 7px; border-radius: 50% }
.line { width: 22px; height: 2.5px }
.diamond { flex: none; width: 10px; height: 10px; border: 1.5px solid var(--foreground); rotate: 45deg }
.key .beyond { background: rgb(244 234 213 / 0.35) }
.guess { opacity: 0.35 }
.key .band { width: 22px; height: 12px; background: rgb(255 214 130 / 0.25) }
