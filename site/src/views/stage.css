.stage { position: relative; height: clamp(340px, 46vh, 520px) }
canvas { position: absolute; inset: 0; width: 100%; height: 100% }

.bare { position: absolute; inset: 25% 1.5rem auto; text-align: center }
.bare h2 { margin-bottom: 0.4rem; font-size: 1.7rem }
