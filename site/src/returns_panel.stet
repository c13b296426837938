// Shows which returns the chosen burn-in prevents, and which it adds.
import ./charts/returns_chart { ReturnsChart }
import ./figures
import ./rules/curve { Cause }
import ./rules/returns { by_cause, by_period }
import ./state

pub view ReturnsPanel() {
  live before = by_period(state.curve, state.factory, 0.0)
  live after = by_period(state.curve, state.factory, state.chosen.age)
  live counts_before = by_cause(@before, figures.count(state.untreated.returned))
  live counts_after = by_cause(@after, figures.count(state.chosen.returned))
  live largest = max((@counts_before + @counts_after).max() else 0, 1)

  <section class="panel" id="returns">
    <header>
      <h2>"Which returns it prevents"</h2>
      <small class="muted">"No burn-in → {state.chosen.hours.with_commas()} h"</small>
    </header>
    <ul class="by-cause">
      for index, cause in Cause.all key index {
        <CauseRow
          cause={cause}
          before={@counts_before[index]}
          after={@counts_after[index]}
          largest={@largest}
        />
      }
    </ul>
    <ReturnsChart before={@before} after={@after}/>
  </section>
}

view CauseRow(cause: Cause, before: Int, after: Int, largest: Int) {
  live change = after - before

  fn width(parts: Int) -> F64 { F64(parts) * 100.0 / F64(largest) }

  <li class={cause.name}>
    <span>{cause.title}</span>
    <span class="bar">
      <span class="kept" style.width="{width(min(before, after))}%"></span>
      <span
        class={if @change < 0 { "prevented" } else { "added" }}
        style.width="{width(@change.abs())}%"
      ></span>
    </span>
    <span class="counts">"{before.with_commas()} → {after.with_commas()}"</span>
    <span class="difference" class.better={@change < 0} class.worse={@change > 0}>
      if @change < 0 {
        "{@change.abs().with_commas()} prevented"
      } else if @change > 0 {
        "{@change.with_commas()} added"
      } else {
        "no change"
      }
    </span>
  </li>
}
