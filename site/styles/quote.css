/* Tables of figures, the totals, and the bar that keeps the total in view. */
.ledger table { width: 100% }
.ledger :is(th, td) { height: auto; padding: 0.35rem 0.5rem; white-space: normal }
.sheet, .paper { --background: var(--card); --row-background: var(--card) }

.totals { display: grid; gap: 0.2rem; width: min(100%, 17rem); margin: 0 0 0 auto; padding-right: 0.5rem }
.totals div { display: flex; justify-content: space-between }
.totals :is(dt, dd) { margin: 0; color: inherit; font: inherit }
.totals div:last-child { padding-top: 0.3rem; border-top: 1px solid; font-weight: 700 }
.sheet > header .end { margin-left: auto }

.omissions {
  padding: 0.7rem 0.8rem;
  border-left: 4px solid var(--destructive);
  border-radius: var(--radius);
  background: var(--destructive-soft);
}

.omissions h3 { margin: 0 0 0.4rem; color: var(--destructive); font-size: 0.95rem }
.omissions ul { display: grid; gap: 0.35rem; margin: 0; padding: 0; list-style: none }
.omissions li { display: flex; align-items: baseline; gap: 0.5rem; margin: 0; font-size: 0.92em; overflow-wrap: anywhere }

.total-bar {
  z-index: 1;
  display: flex;
  flex-wrap: wrap;
  align-items: center;
  gap: 0.25rem 1.25rem;
  padding: 0.55rem 1.25rem;
  border-top: 1px solid var(--border);
  background: var(--card);
  box-shadow: 0 -4px 14px rgb(60 40 10 / 0.08);
}

.total-bar p { margin: 0 }
.grand-total { font-size: 1.6rem; font-weight: 700 }
.grand-total small { color: var(--muted-foreground); font-size: 0.9rem; font-weight: 400 }
.tally { flex: 1; color: var(--muted-foreground) }
.to-offers { color: var(--warning) }
.toasts { --toasts-inset: auto 1rem 4.75rem auto }

@media (width < 40rem) {
  .total-bar { justify-content: space-between; gap: 0.25rem 0.5rem; padding-inline: 0.6rem }
  .total-bar .row { gap: 0.3rem }
  .total-bar button { padding-inline: 0.5rem; font-size: 0.9em }
  .grand-total { font-size: 1.25rem }
  .grand-total small, .to-offers, .total-bar svg { display: none }
  .tally { flex-basis: 100%; order: 1; font-size: 0.85em }
}
