// Shows which returns the chosen burn-in prevents, and which it adds.
import ./figures
import ./rules/curve { Cause }
import ./rules/returns { by_cause }
import ./state

pub view CauseBars() {
  live before = by_cause(state.untreated_periods, figures.count(state.untreated.returned))
  live after = by_cause(state.chosen_periods, figures.count(state.chosen.returned))
  live largest = max((@before + @after).max() else 0, 1)

  <div>
    <h3>"Returns by cause, without burn-in and with it"</h3>
    <ul class="by-cause">
      for index, cause in Cause.all key index {
        <CauseRow cause={cause} before={@before[index]} after={@after[index]} largest={@largest}/>
      }
    </ul>
  </div>
}

view CauseRow(cause: Cause, before: Int, after: Int, largest: Int) {
  live change = after - before

  fn width(parts: Int) -> F64 { F64(parts) * 100.0 / F64(largest) }

  <li class={cause.name}>
    <span>{cause.title}</span>
    <span class="bar">
      <span class="kept" style.width="{width(min(before, after))}%"></span>
      <span
        class={if @change < 0 { "prevented" } else { "added" }}
        style.width="{width(@change.abs())}%"
      ></span>
    </span>
    <span class="counts">"{before.with_commas()} → {after.with_commas()}"</span>
    <span class="difference" class.better={@change < 0} class.worse={@change > 0}>
      if @change < 0 {
        "{@change.abs().with_commas()} prevented"
      } else if @change > 0 {
        "{@change.with_commas()} added"
      } else {
        "no change"
      }
    </span>
  </li>
}
