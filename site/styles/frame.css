/* The colors, the bars and the cards that every screen shares. */
:root {
  --radius: 6px;
  --font-size: 15px;
  --font-heading: "Roboto Slab", Rockwell, Charter, Georgia, serif;
  --desk: light-dark(#f4efe6, #171512);
}

body {
  background: var(--desk);
  font-variant-numeric: tabular-nums;
}

/* A row's color is that of its pieces. These are pale in both modes, like chalk on wood. */
.paint-0 { --paint: #8fc1e3 }
.paint-1 { --paint: #f2a48b }
.paint-2 { --paint: #a5d49c }
.paint-3 { --paint: #cdb0e6 }
.paint-4 { --paint: #f3d266 }
.paint-5 { --paint: #86d5cb }
.paint-6 { --paint: #f0a9c6 }
.paint-7 { --paint: #b8c0cc }

.mark {
  display: inline-grid;
  place-items: center;
  min-width: 1.6em;
  height: 1.6em;
  padding-inline: 0.25em;
  border-radius: 4px;
  background: var(--paint);
  color: #231a0e;
  font-size: 0.85em;
  font-weight: 700;
}

.mark.unused {
  background: none;
  color: var(--muted-foreground);
  box-shadow: inset 0 0 0 1px var(--border);
}

.problem { color: var(--destructive) }
