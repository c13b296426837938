// Shows when in the warranty the returns come.
import ./charts/returns_chart { ReturnsChart }
import ./state

pub view ReturnsPanel() {
  <section class="panel" id="returns">
    <header>
      <h2>"When the returns come"</h2>
      <small class="muted">"After {state.chosen.hours.with_commas()} h in the oven"</small>
    </header>
    <ReturnsChart before={state.untreated_periods} after={state.chosen_periods}/>
    <small class="muted">
      "Burn-in can add returns too. Parts ship older, so more wear out under warranty, and sound parts stay in use long enough to fail at random."
    </small>
  </section>
}
