/* The quote and the saw ticket. While one is open, it's all that prints. */
@media screen {
  dialog.papers { width: min(52rem, 100vw - 1rem); max-width: none; padding: 0; background: var(--desk) }
  .paper { margin: 0 clamp(0rem, 2vw, 1.25rem) 1.25rem; padding: clamp(0.9rem, 4vw, 2.25rem); box-shadow: 0 1px 6px rgb(0 0 0 / 0.2) }
}

@media print {
  .paper-tools, .app:has(.papers) > :not(.papers) { display: none !important }
  html, body { background: none }
}

.paper-tools {
  position: sticky;
  top: 0;
  z-index: 2;
  display: flex;
  flex-wrap: wrap;
  align-items: center;
  gap: 0.5rem;
  padding: 0.75rem 1.25rem;
  background: var(--desk);
}

.paper-tools .end { margin-left: auto }
.paper { --card: #fff; background: #fff; color: #1c1917 }
.paper > * + * { margin-top: 0.9rem }
.paper :is(h2, h3, p) { margin-bottom: 0 }
.paper h3 { font-size: 1rem }

.paper > header {
  display: flex;
  justify-content: space-between;
  gap: 1rem;
  padding-bottom: 0.75rem;
  border-bottom: 3px double;
  overflow-wrap: anywhere;
}

.paper > header h2 { margin: 0; font-family: var(--font-heading); font-size: 1.7rem }
.paper > header p { margin: 0.15rem 0 0 }
.paper > header > :last-child { align-self: end; text-align: right }
.paper .totals { break-inside: avoid }
.paper .mark { print-color-adjust: exact }
.promise { padding: 0.5rem 0.8rem; border: 1.5px solid; border-radius: var(--radius); font-weight: 700 }
.small-print { color: #57534e; font-size: 0.85em }

.job { display: grid; gap: 0.5rem; padding-top: 0.8rem; border-top: 1px dashed #a8a29e; break-inside: avoid }
.job h3 { margin: 0 }
.steps { display: grid; gap: 0.25rem; margin: 0.2rem 0 0; padding: 0; list-style: none }
.steps li { margin: 0; overflow-wrap: anywhere }
.steps i { margin-left: 0.75em; color: #57534e }

/* The sawyer ticks each step off. */
.steps li::before {
  content: "";
  display: inline-block;
  width: 0.9em;
  height: 0.9em;
  margin-right: 0.6em;
  border: 1.5px solid;
  vertical-align: -0.1em;
}
