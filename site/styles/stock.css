/* The Stock screen, which has a card for each type of lumber, and the Settings screen. */
.stock {
  display: grid;
  grid-template-columns: repeat(auto-fill, minmax(min(100%, 22rem), 1fr));
  gap: 1rem;
}

.stock .sheet { align-content: start }
.stock h2 { flex: 1; white-space: normal; overflow-wrap: anywhere }
.stock .ledger td { padding-block: 0.2rem }
.stock .ledger input, .rate input { width: 5.5rem; min-width: 0; text-align: right }
.promised { display: block; font-weight: 700 }
.new-lumber { align-self: start; border-style: dashed; background: none; box-shadow: none }

.adder { display: flex; flex-flow: row wrap; gap: 0.4rem }
.adder input { flex: 1 1 0; width: 0; min-width: 0 }
.adder p { flex-basis: 100%; font-size: 0.9em }

.rack-header { justify-content: space-between; padding-top: 0.75rem; border-top: 1px solid var(--border) }
.rack-header h3 { margin: 0; font-size: 1rem }
.rate { display: flex; align-items: center; gap: 0.5rem; color: var(--muted-foreground); font-weight: 400 }

.rack { display: flex; flex-wrap: wrap; gap: 0.4rem; margin: 0; padding: 0; list-style: none }
.rack:not(:has(li)) { display: none }

.rack li {
  display: flex;
  align-items: center;
  gap: 0.3rem;
  margin: 0;
  padding-left: 0.6rem;
  border-radius: 3px;
  background: #e9c893;
  box-shadow: 0 2px 0 #b98d50;
  color: #231a0e;
  font-size: 0.9em;
  color-scheme: light;
}

.rack button { color: inherit }

/* A length reads as part of its tag, and is as wide as its text. The dashes say that it can be typed over. */
.rack input {
  flex: none;
  field-sizing: content;
  width: auto;
  min-width: 2em;
  max-width: 12em;
  height: auto;
  min-height: 0;
  align-self: stretch;
  padding: 0 0.1rem;
  border: 0;
  border-radius: 0;
  background: none;
  box-shadow: none;
  color: inherit;
  text-decoration: underline dashed #7a5a2b;
  text-underline-offset: 0.3em;
}

.rack input:focus { outline: 2px solid #1f5c45; outline-offset: 0; background: #fffaf0; text-decoration: none }

/* A phone may zoom in on a field whose text is smaller than this. */
@media (pointer: coarse) {
  .rack input:focus { font-size: 16px }
}

.settings {
  display: grid;
  grid-template-columns: repeat(auto-fit, minmax(min(100%, 20rem), 1fr));
  align-items: start;
  gap: 1rem;
}
