// Where the curve is shaped: on its chart, by its numbers, or by a fit.
import icons { Icon }
import widgets/toasts
import ./charts/rate_chart { RateChart }
import ./comparison_panel { Agreement }
import ./field { Field }
import ./rules/curve { Cause }
import ./rules/fit { fit }
import ./state

pub view ShapePanel() {
  <section class="panel" id="shape">
    <header>
      <h2>"Shape the failure rate"</h2>
      <button class="small" disabled={state.tally.failed == 0} on.click={fit_curve()}>
        <Icon name={icons.wand_sparkles}/>"Fit to the records"
      </button>
    </header>
    <RateChart/>
    <Agreement/>
    <div class="causes"><EarlyFields/><RandomFields/><WearOutFields/></div>
  </section>
}

fn fit_curve() {
  fitted = fit(state.rows) else return
  if fitted == state.curve { return toasts.show("This is already the fitted curve.") }
  state.change(study => study.curve = copy fitted)

  left_out =
    Cause.all.filter(cause => not fitted.has(cause)).map(cause => cause.title.lower_ascii())
  if not left_out.is_empty() {
    toasts.show("The records show too little sign of {left_out.join(" or ")}, so the fit has none.")
  }
}

view CauseFields(cause: Cause, children: view()) {
  <fieldset class="cause {cause.name}" disabled={not state.curve.has(cause)}>
    <legend>
      <label>
        <input
          type="checkbox"
          checked={state.curve.has(cause)}
          on.change={state.change(study => study.curve.switch(cause, checked))}
        />
        {cause.title}
      </label>
    </legend>
    children()
  </fieldset>
}

view EarlyFields() {
  <CauseFields cause={:early}>
    <Field label="Weak parts" unit="%">
      <input
        inputmode="decimal"
        value={state.curve.early.percent}
        on.change={state.change(study => study.curve.early.percent = value)}
      />
    </Field>
    <Field label="Their life" unit="h" tip="63% of the flaws have shown by this age.">
      <input
        inputmode="decimal"
        value={state.curve.early.life}
        on.change={state.change(study => study.curve.early.life = value)}
      />
    </Field>
    <Field
      label="Early shape"
      tip="The Weibull shape. A lower one crowds failures into the first hours."
    >
      <input
        inputmode="decimal"
        value={state.curve.early.shape}
        on.change={state.change(study => study.curve.early.shape = value)}
      />
    </Field>
  </CauseFields>
}

view RandomFields() {
  <CauseFields cause={:random}>
    <Field label="Per million hours" tip="One failure per million hours is 1,000 FIT.">
      <input
        inputmode="decimal"
        value={state.curve.random.per_million_hours}
        on.change={state.change(study => study.curve.random.per_million_hours = value)}
      />
    </Field>
  </CauseFields>
}

view WearOutFields() {
  <CauseFields cause={:wear_out}>
    <Field label="Wear-out life" unit="h" tip="63% of the parts would have worn out by this age.">
      <input
        inputmode="decimal"
        value={state.curve.wear_out.life}
        on.change={state.change(study => study.curve.wear_out.life = value)}
      />
    </Field>
    <Field
      label="Wear shape"
      tip="The Weibull shape. A higher one makes parts wear out closer together."
    >
      <input
        inputmode="decimal"
        value={state.curve.wear_out.shape}
        on.change={state.change(study => study.curve.wear_out.shape = value)}
      />
    </Field>
  </CauseFields>
}
