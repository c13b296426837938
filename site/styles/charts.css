/* The charts, their grips and their legends. */

.chart { position: relative; user-select: none }
.chart > svg { display: block; width: 100%; height: auto; overflow: visible }
.chart text { fill: var(--muted-foreground); font-size: 11.5px; font-variant-numeric: tabular-nums }
.chart .axis-title { font-size: 12px; font-weight: 500 }
.chart .grid { stroke: var(--border) }
.chart .axis { stroke: var(--muted-foreground) }
.chart .layer { fill: var(--tone); opacity: 0.42 }
.chart .curve { fill: none; stroke: var(--foreground); stroke-width: 2.5; stroke-linejoin: round }
.chart .observed { fill: none; stroke: var(--records); stroke-width: 1.5 }
.chart .observed-range { fill: var(--records); opacity: 0.13 }
.chart :is(.estimate, .survivors) { fill: none; stroke: var(--records); stroke-width: 1.5 }
.chart .estimate-range { fill: var(--records); opacity: 0.16 }
.chart .crosshair { stroke: var(--muted-foreground); stroke-dasharray: 3 3 }
.chart .returned { fill: var(--tone) }

.chart .prevented {
  fill: var(--saved);
  fill-opacity: 0.14;
  stroke: var(--saved);
  stroke-width: 1.25;
}

.chart .before { stroke: var(--foreground); stroke-width: 1.5 }
.chart .heat { fill: var(--oven); opacity: 0.22 }
.chart .stage.oven { fill: var(--oven) }
.chart .stage.warranty { fill: light-dark(#3d5360, #b4c6d1) }
.chart .stage text { fill: var(--card); font-weight: 650 }
.chart .stage.oven text { fill: #2b1c00 }
.chart .shortfall { fill: var(--caution); opacity: 0.16 }
.chart .chosen { stroke: var(--oven); stroke-width: 2 }
.chart .cheapest path { stroke: var(--saved); stroke-width: 1.5; stroke-dasharray: 4 3 }
.chart .cheapest circle { fill: var(--saved) }
.chart .cheapest text { fill: var(--saved); font-size: 12px; font-weight: 650 }

.grip {
  position: absolute;
  translate: -50% -50%;
  min-height: 0;
  padding: 0;
  touch-action: none;
  cursor: move;
}

.grip.sideways { cursor: ew-resize }
.grip.up_and_down { cursor: ns-resize }

/* The button is larger than its dot, to make room for a finger. */
.grip.dot {
  display: grid;
  place-content: center;
  width: 36px;
  height: 36px;
  border-radius: 50%;
  background: none;
}

.grip.dot::before {
  content: "";
  width: 19px;
  height: 19px;
  border: 3px solid var(--card);
  border-radius: 50%;
  background: var(--tone);
  box-shadow: 0 0 0 1.5px var(--foreground), 0 2px 6px rgb(0 0 0 / 0.35);
  transition: scale 0.12s;
}

.grip.dot:is(:hover, .is-held)::before { scale: 1.25 }

/* A tip would cover the curve that's being dragged. */
main:has(.grip.is-held) [role="tooltip"] { display: none }

.legend {
  display: flex;
  flex-wrap: wrap;
  gap: 0.1rem 1rem;
  margin: 0;
  padding: 0;
  color: var(--muted-foreground);
  font-size: 0.8rem;
  list-style: none;
}

.legend li { display: flex; align-items: center; gap: 0.4em; margin: 0 }

.swatch {
  display: inline-block;
  flex: none;
  width: 0.8em;
  height: 0.8em;
  border-radius: 0.2em;
  background: var(--tone);
}

.swatch.layer { opacity: 0.55 }
.swatch.shortfall { background: var(--caution); opacity: 0.22 }
.swatch.curve { width: 1.3em; height: 3px; background: var(--foreground) }
.swatch.before { width: 1.1em; height: 2px; background: var(--foreground) }
.swatch.survivors { width: 2px; height: 1em; background: var(--records) }

.swatch:is(.observed, .estimate) {
  width: 1.3em;
  border-radius: 0;
  background: linear-gradient(var(--records) 0 0) center / 100% 1.5px no-repeat,
    color-mix(in srgb, var(--records) 18%, transparent);
}
