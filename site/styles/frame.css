/* The colors, the bars and the cards that every screen shares. */
:root {
  --radius: 6px;
  --font-size: 15px;
  --font-heading: "Roboto Slab", Rockwell, Charter, Georgia, serif;
  --desk: light-dark(#f4efe6, #171512);
}

html, body {
  background: var(--desk);
  font-variant-numeric: tabular-nums;
}

/* A row's color is that of its pieces. These are pale in both modes, like chalk on wood. */
.paint-0 { --paint: #8fc1e3 }
.paint-1 { --paint: #f2a48b }
.paint-2 { --paint: #a5d49c }
.paint-3 { --paint: #cdb0e6 }
.paint-4 { --paint: #f3d266 }
.paint-5 { --paint: #86d5cb }
.paint-6 { --paint: #f0a9c6 }
.paint-7 { --paint: #b8c0cc }

.mark {
  display: inline-grid;
  place-items: center;
  min-width: 1.6em;
  height: 1.6em;
  padding-inline: 0.25em;
  border-radius: 4px;
  background: var(--paint);
  color: #231a0e;
  font-size: 0.85em;
  font-weight: 700;
}

.mark.unused {
  background: none;
  color: var(--muted-foreground);
  box-shadow: inset 0 0 0 1px var(--border);
}

.problem { color: var(--destructive) }

.top-bar {
  display: flex;
  flex: none;
  align-items: center;
  gap: 0.5rem 2rem;
  min-height: 3.4rem;
  padding-inline: 1.25rem;
  border-bottom: 3px solid #d9a441;
  background: #17392d;
  color: #f7f1e3;
}

/* The name takes up the slack, so that changing it never moves the tabs. */
.top-bar h1 {
  display: flex;
  flex: 1;
  min-width: 0;
  overflow: hidden;
  white-space: nowrap;
  align-items: center;
  gap: 0.6rem;
  margin: 0;
  font-size: 1.2rem;
}

.top-bar h1 svg { flex: none; color: #f0c05a }
.top-bar [role=tablist] { gap: 0.25rem; margin: 0; padding: 0; border: 0; background: none; box-shadow: none }

.top-bar [role=tab] {
  margin: 0;
  padding: 0.4rem 0.9rem;
  border: 0;
  border-radius: var(--radius);
  box-shadow: none;
  color: #cfdcd2;
  outline-color: #f0c05a;
}

.top-bar [role=tab]:hover { color: #fff }
.top-bar [role=tab][aria-selected=true] { background: rgb(255 255 255 / 0.15); color: #fff }

/* The bars stay put, and what's between them scrolls. */
@media screen {
  .app { display: flex; flex-direction: column; height: 100dvh }
  main, main > [role=tabpanel] { display: flex; flex: 1; flex-direction: column; min-height: 0 }
  main > [role=tabpanel] { margin: 0; padding: 0; overflow-y: auto }
  .counter, .side { flex: 1; min-height: 0 }
  .side { height: 100%; overflow-y: auto }
}

.side { position: relative; display: grid; grid-template-columns: minmax(0, 1fr); grid-auto-rows: max-content; gap: 0.75rem }
.side, .orders, .stock, .settings { padding: 0.9rem clamp(0.4rem, 1.5vw, 0.9rem) }
.orders, .settings { width: min(100%, 62rem); margin-inline: auto }

.sheet {
  display: grid;
  grid-template-columns: minmax(0, 1fr);
  gap: 0.75rem;
  padding: 1rem;
  border: 1px solid var(--border);
  border-radius: 10px;
  background: var(--card);
  box-shadow: 0 1px 2px rgb(60 40 10 / 0.08);
}

.sheet > header { display: flex; flex-wrap: wrap; align-items: center; gap: 0.5rem 0.75rem }
.sheet h2 { margin: 0; font-size: 1.15rem; white-space: nowrap }
.sheet p { margin: 0 }
.customer { flex: 1; min-width: 8rem }
.history { display: flex }
.allowances { flex: 1; font-size: 0.85em; text-align: right }
.hint { color: var(--muted-foreground); font-size: 0.85em }
.held td .badge { margin-inline: 0 }
.hint code { white-space: nowrap }

.nothing-yet {
  display: grid;
  justify-items: center;
  gap: 0.75rem;
  padding: 3rem 1rem;
  color: var(--muted-foreground);
  text-align: center;
}

.nothing-yet svg { width: 2.5rem; height: 2.5rem; opacity: 0.5 }

@media (width < 40rem) {
  .top-bar { flex-wrap: wrap; gap: 0.25rem 1rem; padding: 0.5rem 0.75rem }
  .top-bar h1 { flex-basis: 100%; font-size: 1.05rem }
  .top-bar [role=tab] { min-height: 2.2rem; padding-block: 0 }
  .sheet { padding: 0.75rem 0.6rem }
  .customer { flex-basis: 100%; order: 1 }
  .history { margin-left: auto }
}
