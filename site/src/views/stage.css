.stage { position: relative; height: clamp(340px, 46vh, 520px) }
.picture, canvas { position: absolute; inset: 0; width: 100%; height: 100%; cursor: pointer }

.bare { position: absolute; inset: 25% 1.5rem auto; text-align: center }
.bare h2 { margin-bottom: 0.4rem; font-size: 1.7rem }

.overlay { position: absolute; inset: 12px 12px auto 18px; display: flex; align-items: center; justify-content: space-between; gap: 0.5rem }
.clock { font: clamp(1rem, 3vw, 1.35rem) / 1.1 var(--font-heading); font-variant-numeric: tabular-nums }

.one-age {
  display: flex;
  flex: none;
  align-items: center;
  gap: 0.6rem;
  padding: 0.55rem 1rem 0.55rem 0.75rem;
  border: 1px solid var(--primary);
  border-radius: 2rem;
  background: rgb(10 18 16 / 0.75);
  font-size: 0.95rem;
  font-weight: 600;
  cursor: pointer;
}

.one-age:has(:checked) { box-shadow: 0 0 18px rgb(240 185 90 / 0.45) }
