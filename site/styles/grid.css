/* The order's grid is ruled like a counter pad, with fields that fill their cells. */
.cut-list table { width: 100%; table-layout: fixed }
.cut-list th { padding-inline: 0.5rem }
.cut-list th:nth-child(1) { width: 3.2rem }
.cut-list th:nth-child(2) { width: 3.2rem }
.cut-list th:nth-child(7) { width: 2.4rem }
.cut-list th:nth-child(5) { width: 29% }
.cut-list th:nth-child(6) { width: 15% }

.cut-list td {
  height: 2.6rem;
  padding: 0;
  white-space: normal;
  vertical-align: middle;
}

.cut-list td:not(:first-child, :last-child) { border-left: 1px solid var(--border) }
.cut-list td.is-mark { text-align: center }
.cut-list td.is-reading { background: var(--muted) }

.cut-list input {
  width: 100%;
  min-width: 0;
  height: 2.6rem;
  padding: 0 0.5rem;
  border: 0;
  border-radius: 0;
  background: none;
  box-shadow: none;
  text-overflow: ellipsis;
  scroll-margin-block: 3rem;
}

.cut-list input:focus {
  outline: 2px solid var(--ring);
  outline-offset: -2px;
  background: var(--selected);
}

.cut-list input::placeholder { opacity: 0.6; font-style: italic }
.cut-list .is-quantity input { text-align: right }

/* On a phone each row takes two lines. */
@media (width < 40rem) {
  .cut-list :is(table, thead, tbody) { display: block }
  .cut-list tr { display: grid; grid-template-columns: 2.2rem 2.8rem 1fr 1fr 2.4rem; border-bottom: 1px solid var(--input) }
  .cut-list :is(th, td):nth-child(n) { display: grid; align-items: center; width: auto; min-width: 0; height: auto; border-bottom: 0 }
  .cut-list th:is(:nth-child(5), :nth-child(6)) { display: none }
  .cut-list th:first-child { visibility: hidden }
  .cut-list td.is-mark { justify-items: center }
  .cut-list td.is-note { grid-area: 2 / 2 / 3 / 4; border-top: 1px solid var(--border) }
  .cut-list td.is-reading { grid-area: 2 / 4 / 3 / 6 }
  .cut-list td:last-child { grid-area: 1 / 5 }
}

@media (width >= 40rem) { .cut-list .is-note input::placeholder { color: transparent } }

.reading {
  display: grid;
  gap: 0.2rem;
  padding: 0.25rem 0.5rem;
  line-height: 1.25;
}

.reading > :is(.problem, .muted) { font-size: 0.85em }
.measure { display: flex; flex-wrap: wrap; align-items: baseline; justify-content: space-between; column-gap: 0.5rem }
.measure > * { white-space: nowrap }
.measure small { color: var(--muted-foreground) }
.marks { display: flex; flex-wrap: wrap; gap: 0.25rem }
.approval { color: var(--success); font-size: 0.8em }
.approval button { font-size: inherit }

/* An offer to shorten a row sits under the grid, like a note stuck to the pad. */
.offers { display: grid; gap: 0.5rem; scroll-margin-block: 1rem }
.offers:not(:has(.offer)) { display: none }

.offer {
  display: flex;
  flex-wrap: wrap;
  align-items: center;
  gap: 0.5rem 0.8rem;
  padding: 0.7rem 1rem;
  border: 1px solid var(--warning-mark);
  border-radius: 10px;
  background: var(--warning-soft);
}

.offer > svg { width: 1.5rem; height: 1.5rem; color: var(--warning) }
.offer > div:not(.row) { flex: 1 1 15rem }
.offer > .row { --gap: 0.25rem; margin-left: auto }
.offer h3 { margin: 0 0 0.15rem; font-size: 1rem }
.offer p { margin: 0 }
