// Says how well the curve agrees with the records.
import icons { Icon }
import ./charts/survival_chart { SurvivalChart }
import ./figures
import ./rules/stretch { Stretch }
import ./state

pub view ComparisonPanel() {
  <section class="panel" id="comparison">
    <header><h2>"Check it against the records"</h2></header>
    if state.needs_mending {
      <p class="muted">"There's nothing to compare until the records are mended."</p>
    } else {
      <SurvivalChart/>
      if state.rows.any(row => row.ranged > 0) {
        <small class="muted">
          "Where the records have ranges, their survival only steps down at readouts. In between it's too high, so a good curve can look too low."
          if state.has_range_past_failure {
            " Here a range runs past other failures, so their survival can also be too low, even at a readout, and a good curve can look too high."
          }
        </small>
      }
    }
  </section>
}

pub view Agreement() {
  <p class="agreement" class.is-off={state.mismatch is not none} role="status">
    if state.mismatch is some(mismatch) {
      <Icon name={icons.triangle_alert}/>
      {describe(mismatch)}
    } else {
      <Icon name={icons.circle_check}/>
      "The curve agrees with the records, to within chance."
    }
  </p>
}

fn describe(mismatch: Stretch) -> Text {
  side = if mismatch.expected > mismatch.failed { "high" } else { "low" }
  ages = "{figures.amount(mismatch.from)} to {figures.hours(mismatch.to)}"

  // A curve that has every part dead long before can expect more failures than there are parts.
  expected = if mismatch.expected > F64(state.tally.parts()) {
    "far more"
  } else if mismatch.expected < 1.0 {
    "under 1"
  } else {
    figures.whole(mismatch.expected)
  }

  about = if mismatch.failed.is_near(mismatch.failed.round(), 1e-6) { "" } else { "about " }
  "Too {side} from {ages}: {about}{figures.whole(mismatch.failed)} failed, and the curve expects {expected}."
}
