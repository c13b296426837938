/* The verdicts and figures beside the charts. */

.advice {
  display: flex;
  align-items: center;
  justify-content: space-between;
  gap: 0.75rem;
  min-height: 4.25rem;
  padding: 0.55rem 0.85rem;
  border-radius: 0.6rem;
  background: color-mix(in srgb, var(--saved) 11%, transparent);
}

.advice strong { display: block; color: var(--saved); font-size: 1.15rem }
.advice p { font-size: 0.875rem; line-height: 1.35 }
.advice.is-unmet { background: color-mix(in srgb, var(--caution) 11%, transparent) }
.advice.is-unmet strong { color: var(--caution) }
.advice button { flex: none; border: 1px solid var(--border); background: var(--card) }

.caveat { display: flex; gap: 0.5em; color: var(--caution); font-size: 0.85rem; line-height: 1.35 }
.caveat svg { flex: none; margin-top: 0.15em }

.length {
  display: grid;
  grid-template-columns: auto minmax(0, 1fr) 3.75rem;
  align-items: center;
  gap: 0.75rem;
}

.length input { width: 100%; max-width: none }

.length output {
  font-size: 1.15rem;
  font-weight: 700;
  font-variant-numeric: tabular-nums;
  text-align: end;
  white-space: nowrap;
}

.effects {
  display: grid;
  grid-template-columns: repeat(3, minmax(0, 1fr)) minmax(min-content, 1fr);
  gap: 0.5rem 0.9rem;
  margin: 0;
}

.effects dt, :where(.effects .note) {
  color: var(--muted-foreground);
  font-size: 0.8rem;
  font-weight: 400;
  line-height: 1.3;
}

.effects dd { margin: 0; font-variant-numeric: tabular-nums }
.effects .note { min-height: 2lh }
.effects .figure { font-size: 1.3rem; font-weight: 650; letter-spacing: -0.02em }

.agreement, .compliance {
  display: flex;
  align-items: center;
  gap: 0.5em;
  color: var(--saved);
  font-size: 0.9rem;
  font-weight: 500;
}

:is(.agreement, .compliance).is-off { color: var(--caution) }
:is(.agreement, .compliance) svg { flex: none }

.readout {
  display: grid;
  grid-template-columns: repeat(auto-fit, minmax(7.5rem, 1fr));
  gap: 0.5rem;
  margin: 0;
}

.readout dt { color: var(--muted-foreground); font-size: 0.8rem; font-weight: 400 }
.readout dd { margin: 0; font-weight: 600; font-variant-numeric: tabular-nums }

.by-cause {
  display: grid;
  grid-template-columns: auto minmax(2rem, 1fr) auto auto;
  gap: 0.35rem 0.75rem;
  margin: 0;
  padding: 0;
  font-size: 0.875rem;
  font-variant-numeric: tabular-nums;
}

.by-cause li {
  display: grid;
  grid-column: 1 / -1;
  grid-template-columns: subgrid;
  align-items: center;
  margin: 0;
}

.by-cause .counts { min-width: 4.75rem; color: var(--muted-foreground); text-align: end }
.by-cause .difference { min-width: 6.25rem; font-weight: 600; text-align: end }
.by-cause .bar { display: flex; height: 1rem }
.by-cause .kept { background: var(--tone) }

.by-cause .added {
  background: repeating-linear-gradient(135deg, var(--tone) 0 2px, transparent 2px 4px);
}

:is(.by-cause .prevented, .swatch.prevented) {
  background: color-mix(in srgb, var(--saved) 14%, transparent);
  box-shadow: inset 0 0 0 1.25px var(--saved);
}

/* A column's width is only its least, so that it grows to fit its heading and figures in any font. */
#life-table table { table-layout: auto }
#life-table td { max-width: none }

#burn-in { container-type: inline-size }

@container (width < 27rem) {
  .advice { flex-direction: column; align-items: start; gap: 0.4rem }
  .effects { grid-template-columns: repeat(2, minmax(0, 1fr)) }
  .effects .note { min-height: 0 }
  .by-cause { grid-template-columns: 1fr auto auto; column-gap: 0.4rem }
  .by-cause .bar { grid-area: 2 / 1 / auto / -1; height: 0.6rem }
}

.better { color: var(--saved) }
.worse { color: var(--caution) }
