.stage { position: relative; height: clamp(340px, 46vh, 520px) }
canvas { position: absolute; inset: 0; width: 100%; height: 100% }
