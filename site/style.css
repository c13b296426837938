@import "stet/look";

@palette { color: #1f6f8b; gray: cool; buttons: ink }

/* Each cause of failure keeps one color wherever it appears. */
:root {
  --early: light-dark(#e2572b, #ff8a5c);
  --random: light-dark(#2492b5, #4fbbdd);
  --wear-out: light-dark(#8559d1, #b08cf5);
  --oven: light-dark(#e9a014, #f5b942);
  --saved: light-dark(#13804f, #4fd394);
  --caution: light-dark(#b4400f, #ffa27a);
  --records: light-dark(#1668d9, #6aa9ff);
  --desk: light-dark(#eef3f5, #0b1114);
  --font-size: 15px;
}

.early { --tone: var(--early) }
.random { --tone: var(--random) }
.wear_out { --tone: var(--wear-out) }
.oven { --tone: var(--oven) }
.scrap { --tone: light-dark(#8a5a3c, #c08a66) }
.returns { --tone: light-dark(#8fa1b0, #64788a) }

/* The page */

body { background: var(--desk) }

main {
  display: grid;
  gap: 1rem;
  grid-template-columns: minmax(0, 1fr);
  max-width: 92rem;
  margin-inline: auto;
  padding: 1rem clamp(0.5rem, 2vw, 1.5rem) 3rem;
}

.masthead .row { --gap: 0; flex: none }
.masthead { display: flex; align-items: center; justify-content: space-between; gap: 0.5rem 1.5rem }
.masthead h1 { font-size: 1.5rem; letter-spacing: -0.02em }

.panel {
  display: grid;
  grid-template-columns: minmax(0, 1fr);
  align-content: start;
  gap: 0.75rem;
  padding: 1rem clamp(0.75rem, 2vw, 1.25rem);
  border: 1px solid var(--border);
  border-radius: 0.875rem;
  background: var(--card);
}

.panel > header { display: flex; flex-wrap: wrap; align-items: center; justify-content: space-between; gap: 0.5rem }
.panel h3 { margin: 0 0 0.3rem; color: var(--muted-foreground); font-size: 12px; font-weight: 500; letter-spacing: 0 }
.panel h2 { font-size: 1.1rem }

.bench { display: grid; grid-template-columns: minmax(0, 1fr); gap: 1rem }

@media (width >= 62rem) {
  .bench {
    grid-template-areas: "shape burn-in" "comparison returns" "life-table factory";
    grid-template-columns: minmax(0, 4fr) minmax(0, 3fr);
  }

  #shape { grid-area: shape }
  #burn-in { grid-area: burn-in }
  #comparison { grid-area: comparison }
  #returns { grid-area: returns }
  #life-table { grid-area: life-table }
  #factory { grid-area: factory }
}

.panel > header { min-height: 2rem; margin: 0 }
.panel :is(h2, p) { margin: 0 }

.advice { display: flex; align-items: center; justify-content: space-between; gap: 0.75rem; min-height: 4.25rem; padding: 0.55rem 0.85rem; border-radius: 0.6rem; background: color-mix(in srgb, var(--saved) 11%, transparent) }
.advice strong { display: block; color: var(--saved); font-size: 1.15rem }
.advice p { font-size: 0.875rem; line-height: 1.35 }
.advice button { flex: none; border: 1px solid var(--border); background: var(--card) }

.caveat { display: flex; gap: 0.5em; color: var(--caution); font-size: 0.85rem; line-height: 1.35 }
.caveat svg { flex: none; margin-top: 0.15em }

.length { display: grid; grid-template-columns: auto minmax(0, 1fr) 3.75rem; align-items: center; gap: 0.75rem }
.length input { width: 100%; max-width: none }
.length output { font-size: 1.15rem; font-weight: 700; font-variant-numeric: tabular-nums; text-align: end; white-space: nowrap }

.effects { display: grid; grid-template-columns: repeat(3, minmax(0, 1fr)) minmax(min-content, 1fr); gap: 0.5rem 0.9rem; margin: 0 }
.effects dt, :where(.effects .note) { color: var(--muted-foreground); font-size: 0.8rem; font-weight: 400; line-height: 1.3 }
.effects dd { margin: 0; font-variant-numeric: tabular-nums }
.effects .note { min-height: 2lh }
.effects .figure { font-size: 1.3rem; font-weight: 650; letter-spacing: -0.02em }

@media (width < 32rem) {
  .masthead h1 { font-size: 1.2rem }
  .masthead { gap: 0.25rem; align-items: start }
}

.agreement { display: flex; align-items: center; gap: 0.5em; color: var(--saved); font-size: 0.9rem; font-weight: 500 }
.agreement.is-off { color: var(--caution) }
.agreement svg { flex: none }

.readout { display: grid; grid-template-columns: repeat(auto-fit, minmax(7.5rem, 1fr)); gap: 0.5rem; margin: 0 }
.readout dt { color: var(--muted-foreground); font-size: 0.8rem; font-weight: 400 }
.readout dd { margin: 0; font-weight: 600; font-variant-numeric: tabular-nums }

.by-cause { display: grid; grid-template-columns: auto minmax(2rem, 1fr) auto auto; gap: 0.35rem 0.75rem; margin: 0; padding: 0; font-size: 0.875rem; font-variant-numeric: tabular-nums }
.by-cause li { display: grid; grid-column: 1 / -1; grid-template-columns: subgrid; align-items: center; margin: 0 }
.by-cause .counts { min-width: 4.75rem; color: var(--muted-foreground); text-align: end }
.by-cause .difference { min-width: 6.25rem; font-weight: 600; text-align: end }
.by-cause .bar { display: flex; height: 1rem }
.by-cause .kept { background: var(--tone) }
.by-cause .added { background: repeating-linear-gradient(135deg, var(--tone) 0 2px, transparent 2px 4px) }
:is(.by-cause .prevented, .swatch.prevented) { background: color-mix(in srgb, var(--saved) 14%, transparent); box-shadow: inset 0 0 0 1.25px var(--saved) }

#burn-in { container-type: inline-size }

@container (width < 27rem) {
  .advice { flex-direction: column; align-items: start; gap: 0.4rem }
  .effects { grid-template-columns: repeat(2, minmax(0, 1fr)) }
  .effects .note { min-height: 0 }
  .by-cause { grid-template-columns: 1fr auto auto; column-gap: 0.4rem }
  .by-cause .bar { grid-area: 2 / 1 / auto / -1; height: 0.6rem }
}

.better { color: var(--saved) }
.worse { color: var(--caution) }

/* The records */

.records-bar { display: flex; flex-wrap: wrap; align-items: center; gap: 0.4rem 1.5rem; padding: 0.5rem 0.5rem 0.5rem clamp(0.75rem, 2vw, 1.25rem); border: 1px solid var(--border); border-radius: 0.875rem; background: var(--card) }
.records-bar h2 { margin: 0; font-size: 1rem; overflow-wrap: anywhere }
.records-bar .row { --gap: 0.25rem; margin-inline-start: auto }

.tally { display: flex; flex-wrap: wrap; align-items: center; gap: 0.25rem 0.75rem; margin: 0; font-size: 0.9rem }
.tally .survived { color: var(--records) }
.tally .meter { display: flex; width: 6rem; height: 0.5rem; overflow: hidden; border-radius: 1rem; background: var(--records) }
.tally .meter span { background: var(--foreground); box-shadow: 2px 0 var(--card) }

.example { display: grid; padding-block: 0.2rem }

.records-dialog { width: 46rem; max-width: calc(100vw - 1.5rem) }
.records-dialog form { max-width: none }
.records-dialog footer { align-items: center }
.records-dialog footer label { margin-inline-end: auto }

.records-entry { --code-min-height: 16rem; --code-max-height: 16rem; display: grid; grid-template-columns: repeat(auto-fit, minmax(min(16rem, 100%), 1fr)); gap: 1rem }
.records-entry .drop-zone { display: block; min-width: 0; padding: 0; border: 0; text-align: start }
.records-entry .dropping { outline: 2px dashed var(--primary) }
.records-help { display: grid; align-content: start; justify-items: start; gap: 0.6rem; color: var(--muted-foreground); font-size: 0.875rem }
.records-help dl { display: grid; grid-template-columns: auto 1fr; gap: 0.3rem 0.75rem }
.records-help :is(p, dl, dt, dd), .findings p { margin: 0 }
.findings { min-height: 2lh; font-size: 0.9rem }

.method { display: grid; grid-template-columns: repeat(auto-fit, minmax(min(18rem, 100%), 1fr)); gap: 0.75rem 2rem; padding: 0.5rem 1.25rem; color: var(--muted-foreground); font-size: 0.85rem }
.method p { margin: 0 }

/* Fields */

.number-field { gap: 0.15rem; min-width: 0; color: var(--muted-foreground); font-size: 0.8rem; font-weight: 400 }
.number-field input { width: 100%; min-width: 0; color: var(--foreground); font-variant-numeric: tabular-nums }

.factory-fields { display: grid; grid-template-columns: repeat(auto-fill, minmax(9.5rem, 1fr)); gap: 0.75rem }
.number-field .input > span { white-space: nowrap }

.causes { display: flex; flex-wrap: wrap; gap: 0.75rem 1.25rem }
.cause { display: flex; flex: 1 1 9.5rem; gap: 0.4rem; min-width: 0; margin: 0; padding: 0; border: 0 }
.cause.early { flex: 3 1 15rem }
.cause.wear_out { flex: 2 1 11.5rem }
.cause legend { width: 100%; margin-bottom: 0.4rem; padding: 0 0 0.3rem; border-bottom: 3px solid var(--tone) }
.cause legend label { font-weight: 600; white-space: nowrap }
.cause:disabled legend { border-color: var(--border) }
.cause .number-field { flex: 1 }

/* Charts */

.chart { position: relative; user-select: none }
.chart > svg { display: block; width: 100%; height: auto; overflow: visible }
.chart text { fill: var(--muted-foreground); font-size: 11.5px; font-variant-numeric: tabular-nums }
.chart .axis-title { font-size: 12px; font-weight: 500 }
.chart .grid { stroke: var(--border) }
.chart .axis { stroke: var(--muted-foreground) }
.chart .layer { fill: var(--tone); opacity: 0.42 }
.chart .curve { fill: none; stroke: var(--foreground); stroke-width: 2.5; stroke-linejoin: round }
.chart .observed { fill: none; stroke: var(--records); stroke-width: 1.5 }
.chart .observed-range { fill: var(--records); opacity: 0.13 }
.chart :is(.estimate, .survivors) { fill: none; stroke: var(--records); stroke-width: 1.5 }
.chart .estimate-range { fill: var(--records); opacity: 0.16 }
.chart .crosshair { stroke: var(--muted-foreground); stroke-dasharray: 3 3 }
.chart .returned { fill: var(--tone) }
.chart .prevented { fill: var(--saved); fill-opacity: 0.14; stroke: var(--saved); stroke-width: 1.25 }
.chart .before { stroke: var(--foreground); stroke-width: 1.5 }
.chart .heat { fill: var(--oven); opacity: 0.22 }
.chart .stage.oven { fill: var(--oven) }
.chart .stage.warranty { fill: light-dark(#3d5360, #b4c6d1) }
.chart .stage text { fill: var(--card); font-weight: 650 }
.chart .stage.oven text { fill: #2b1c00 }
.chart .chosen { stroke: var(--oven); stroke-width: 2 }
.chart .cheapest path { stroke: var(--saved); stroke-width: 1.5; stroke-dasharray: 4 3 }
.chart .cheapest circle { fill: var(--saved) }
.chart .cheapest text { fill: var(--saved); font-size: 12px; font-weight: 650 }

.grip { position: absolute; translate: -50% -50%; min-height: 0; padding: 0; touch-action: none; cursor: move }
.grip.sideways { cursor: ew-resize }
.grip.up_and_down { cursor: ns-resize }

/* The button is larger than its dot, to make room for a finger. */
.grip.dot { display: grid; place-content: center; width: 36px; height: 36px; border-radius: 50%; background: none }

.grip.dot::before {
  content: "";
  width: 19px;
  height: 19px;
  border: 3px solid var(--card);
  border-radius: 50%;
  background: var(--tone);
  box-shadow: 0 0 0 1.5px var(--foreground), 0 2px 6px rgb(0 0 0 / 0.35);
  transition: scale 0.12s;
}

.grip.dot:is(:hover, .is-held)::before { scale: 1.25 }

/* A tip would cover the curve that's being dragged. */
main:has(.grip.is-held) [role="tooltip"] { display: none }

.legend { display: flex; flex-wrap: wrap; gap: 0.1rem 1rem; margin: 0; padding: 0; color: var(--muted-foreground); font-size: 0.8rem; list-style: none }
.legend li { display: flex; align-items: center; gap: 0.4em; margin: 0 }

.swatch { display: inline-block; flex: none; width: 0.8em; height: 0.8em; border-radius: 0.2em; background: var(--tone) }
.swatch.layer { opacity: 0.55 }
.swatch.curve { width: 1.3em; height: 3px; background: var(--foreground) }
.swatch.before { width: 1.1em; height: 2px; background: var(--foreground) }
.swatch.survivors { width: 2px; height: 1em; background: var(--records) }

.swatch:is(.observed, .estimate) {
  width: 1.3em;
  border-radius: 0;
  background: linear-gradient(var(--records) 0 0) center / 100% 1.5px no-repeat,
    color-mix(in srgb, var(--records) 18%, transparent);
}
