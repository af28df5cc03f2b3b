/* Every width in the drawing is to scale, so a saw cut is made visible by its outline. */
.drawing { display: grid; gap: 0.8rem }
.drawing section { display: grid; gap: 0.5rem }
.drawing h3 { margin: 0; font-size: 1rem }

.ruler {
  position: sticky;
  top: -0.9rem;
  z-index: 2;
  display: flex;
  height: 1.5rem;
  border-radius: 2px;
  background:
    linear-gradient(to left, #4a3a10 1px, transparent 0) 0 0 / calc(100% / var(--feet) / 4) 25% repeat-x,
    #f5cf4b;
  color: #2e2408;
  font-size: 0.72rem;
  font-weight: 700;
}

.ruler span { flex: 1 1 0; align-content: end; padding-right: 3px; border-right: 1px solid; text-align: right }

.batch { display: grid; gap: 0.2rem; margin: 0; scroll-margin-block: 4rem }
.batch figcaption { display: flex; flex-wrap: wrap; align-items: baseline; gap: 0 0.6rem; font-size: 0.85em }
.source { color: var(--foreground) }

.tag {
  padding: 0.05em 0.5em 0.05em 0.9em;
  background: var(--success-soft);
  color: var(--success);
  clip-path: polygon(0.6em 0, 100% 0, 100% 100%, 0.6em 100%, 0 50%);
}

.plank {
  --wood: #e9c893;
  --grain: rgb(140 85 25 / 0.16);
  display: flex;
  height: 2.2rem;
  border-radius: 2px;
  background:
    repeating-linear-gradient(179.2deg, transparent 0 5px, var(--grain) 6px, transparent 7px 11px),
    repeating-linear-gradient(180.6deg, transparent 0 8px, var(--grain) 9px, transparent 11px 17px),
    var(--wood);
  box-shadow: 0 0 0 1px #a67c42, 0 3px 0 1px #b98d50;
  color: #231a0e;
  print-color-adjust: exact;
}

.plank.weathered { --wood: #d8c3a0 }
.plank > * { flex: none }
.cut { z-index: 1; background: #3a2612; outline: 0.75px solid #3a2612 }
.trim { background: #8a5a2b }
.offcut.scrap { background: repeating-linear-gradient(135deg, rgb(110 60 20 / 0.5) 0 1.5px, transparent 0 5px) }

.piece {
  container-type: inline-size;
  display: flex;
  align-items: center;
  justify-content: center;
  gap: 0.35em;
  overflow: hidden;
  background: color-mix(in srgb, var(--paint) 85%, transparent);
  font-size: 0.8rem;
  white-space: nowrap;
  cursor: default;
}

.piece.picked { background: var(--paint); box-shadow: inset 0 0 0 2.5px #231a0e }

/* A short piece shrinks its length, then drops it, and then its mark. */
@container (width < 4.9rem) { .piece span { font-size: 0.66rem } }
@container (width < 4.1rem) { .piece span { display: none } }
@container (width < 0.7rem) { .piece b { display: none } }
