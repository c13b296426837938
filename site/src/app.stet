import ./charts/rate_chart { RateChart }
import ./comparison_panel { Agreement, ComparisonPanel }

view Page() {
  <main>
    <header class="masthead">
      <hgroup>
        <h1>"Bathtub Curve and Burn-In"</h1>
        <p>"Weak parts fail young. How long should the factory run them hot before they ship?"</p>
      </hgroup>
    </header>
    <div class="bench">
      <section class="panel" id="shape">
        <header><h2>"Shape the failure rate"</h2></header>
        <RateChart/>
        <Agreement/>
      </section>
      <ComparisonPanel/>
    </div>
  </main>
}
