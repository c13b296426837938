/* The bar that names the records, and the dialog that takes them. */

.records-bar {
  display: flex;
  flex-wrap: wrap;
  align-items: center;
  gap: 0.4rem 1.5rem;
  padding: 0.5rem 0.5rem 0.5rem clamp(0.75rem, 2vw, 1.25rem);
  border: 1px solid var(--border);
  border-radius: 0.875rem;
  background: var(--card);
}

.records-bar h2 { margin: 0; font-size: 1rem; overflow-wrap: anywhere }
.records-bar .row { --gap: 0.25rem; margin-inline-start: auto }

.tally, .mending {
  display: flex;
  flex-wrap: wrap;
  align-items: center;
  gap: 0.25rem 0.75rem;
  margin: 0;
  font-size: 0.9rem;
}

.tally .survived { color: var(--records) }

.tally .meter {
  display: flex;
  width: 6rem;
  height: 0.5rem;
  overflow: hidden;
  border-radius: 1rem;
  background: var(--records);
}

.tally .meter span { background: var(--foreground); box-shadow: 2px 0 var(--card) }

.example { display: grid; padding-block: 0.2rem }

.records-dialog { width: 56rem; max-width: calc(100vw - 1.5rem) }
.records-dialog form { max-width: none }
.records-dialog footer { align-items: center }
.records-dialog footer label { margin-inline-end: auto }

.records-facts {
  display: grid;
  grid-template-columns: repeat(auto-fit, minmax(min(16rem, 100%), 1fr));
  align-items: end;
  gap: 0.75rem 1rem;
}

.records-entry {
  --code-min-height: 16rem;
  --code-max-height: 16rem;
  display: grid;
  grid-template-columns: repeat(auto-fit, minmax(min(16rem, 100%), 1fr));
  gap: 1rem;
}

.records-entry > div { min-width: 0 }
.records-entry .drop-zone { display: block; min-width: 0; padding: 0; border: 0; text-align: start }
.records-entry .dropping { outline: 2px dashed var(--primary) }

.records-help {
  display: grid;
  align-content: start;
  justify-items: start;
  gap: 0.6rem;
  color: var(--muted-foreground);
  font-size: 0.875rem;
}

.records-help dl { display: grid; grid-template-columns: auto 1fr; gap: 0.3rem 0.75rem }
.records-help details { justify-self: stretch }
.records-help ul { padding-inline-start: 1.1rem }
.records-help :is(p, dl, dt, dd, ul, li), .findings p { margin: 0 }
.findings { min-height: 2lh; margin-block-start: 0.75rem; font-size: 0.9rem }

@media (width < 32rem) {
  .tally .meter, .records-bar .row svg { display: none }
  .records-bar .row { margin-inline-start: 0 }
  .records-entry { --code-min-height: 8rem; --code-max-height: 8rem }
  .records-dialog footer { flex-wrap: wrap }
  .records-dialog footer label { flex: 1 0 100% }
}
