@import "stet/look";
@import "./styles/charts.css";
@import "./styles/fields.css";
@import "./styles/records.css";
@import "./styles/results.css";

@palette { color: #1f6f8b; gray: cool; buttons: ink }

/* Each cause of failure keeps one color wherever it appears. */
:root {
  --early: light-dark(#e2572b, #ff8a5c);
  --random: light-dark(#2492b5, #4fbbdd);
  --wear-out: light-dark(#8559d1, #b08cf5);
  --oven: light-dark(#e9a014, #f5b942);
  --saved: light-dark(#13804f, #4fd394);
  --caution: light-dark(#b4400f, #ffa27a);
  --records: light-dark(#1668d9, #6aa9ff);
  --desk: light-dark(#eef3f5, #0b1114);
  --font-size: 15px;
}

.early { --tone: var(--early) }
.random { --tone: var(--random) }
.wear_out { --tone: var(--wear-out) }
.oven { --tone: var(--oven) }
.scrap { --tone: light-dark(#8a5a3c, #c08a66) }
.returns { --tone: light-dark(#8fa1b0, #64788a) }

/* The page */

body { background: var(--desk) }

main {
  display: grid;
  gap: 1rem;
  grid-template-columns: minmax(0, 1fr);
  max-width: 92rem;
  margin-inline: auto;
  padding: 1rem clamp(0.5rem, 2vw, 1.5rem) 3rem;
}

.masthead .row { --gap: 0; flex: none }
.masthead { display: flex; align-items: center; justify-content: space-between; gap: 0.5rem 1.5rem }
.masthead h1 { font-size: 1.5rem; letter-spacing: -0.02em }

.panel {
  display: grid;
  grid-template-columns: minmax(0, 1fr);
  align-content: start;
  gap: 0.75rem;
  padding: 1rem clamp(0.75rem, 2vw, 1.25rem);
  border: 1px solid var(--border);
  border-radius: 0.875rem;
  background: var(--card);
}

.panel > header {
  display: flex;
  flex-wrap: wrap;
  align-items: center;
  justify-content: space-between;
  gap: 0.5rem;
  min-height: 2rem;
  margin: 0;
}

.panel :is(h2, p) { margin: 0 }

.panel h3 {
  margin: 0 0 0.3rem;
  color: var(--muted-foreground);
  font-size: 12px;
  font-weight: 500;
  letter-spacing: 0;
}

.panel h2 { font-size: 1.1rem }

.bench { display: grid; grid-template-columns: minmax(0, 1fr); gap: 1rem }

@media (width >= 62rem) {
  .bench {
    grid-template-areas: "shape burn-in" "comparison returns" "life-table factory";
    grid-template-columns: minmax(0, 4fr) minmax(0, 3fr);
  }

  #shape { grid-area: shape }
  #burn-in { grid-area: burn-in }
  #comparison { grid-area: comparison }
  #returns { grid-area: returns }
  #life-table { grid-area: life-table }
  #factory { grid-area: factory }
}

.method {
  display: grid;
  grid-template-columns: repeat(auto-fit, minmax(min(18rem, 100%), 1fr));
  gap: 0.75rem 2rem;
  padding: 0.5rem 1.25rem;
  color: var(--muted-foreground);
  font-size: 0.85rem;
}

.method p { margin: 0 }

@media (width < 32rem) {
  .masthead h1 { font-size: 1.2rem }
  .masthead { gap: 0.25rem; align-items: start }
}
