// Where the curve is shaped: on its chart, by its numbers, or by a fit.
import icons { Icon }
import widgets/toasts
import ./charts/rate_chart { RateChart }
import ./comparison_panel { Agreement }
import ./field { Limits, NumberField }
import ./rules/curve { Cause }
import ./rules/fit { fit }
import ./rules/setting { Setting }
import ./state

pub view ShapePanel() {
  <section class="panel" id="shape">
    <header>
      <h2>"Shape the failure rate"</h2>
      <button class="small" disabled={state.tally.failed == 0} on.click={fit_curve()}>
        <Icon name={icons.wand_sparkles}/>"Fit to the records"
      </button>
    </header>
    <RateChart/>
    if not state.needs_mending { <Agreement/> }
    <div class="causes">
      for cause in Cause.all { <CauseFields cause={cause}/> }
    </div>
  </section>
}

fn fit_curve() {
  fitted = fit(state.rows) else return
  if fitted == state.curve { return toasts.show("This is already the fitted curve.") }
  state.change(study => study.curve = copy fitted)

  left_out =
    Cause.all.filter(cause => not fitted.has(cause)).map(cause => cause.title.lower_ascii())
  if not left_out.is_empty() {
    toasts.show("The records show too little sign of {left_out.join(" or ")}, so the fit has none.")
  }
}

view CauseFields(cause: Cause) {
  <fieldset class="cause {cause.name}" disabled={not state.curve.has(cause)}>
    <legend>
      <label>
        <input
          type="checkbox"
          checked={state.curve.has(cause)}
          on.change={state.change(study => study.curve.switch(cause, checked))}
        />
        {cause.title}
      </label>
    </legend>
    for each in Setting.all {
      if each.cause == cause { <SettingField each={each}/> }
    }
  </fieldset>
}

view SettingField(each: Setting) {
  (label, unit, tip) = wording(each)

  <NumberField
    label={label}
    unit={unit}
    tip={tip}
    number={setting.get(state.curve, each)}
    limits={Limits { low: each.low, high: each.high }}
    on.enter={state.change(study => setting.set(edit study.curve, each, value))}
  />
}

// A setting's label, unit and tip.
table wording(each: Setting) -> (Str, Str, Str) {
  :weak_percent => ("Weak parts", "%", "The share of new parts that have a flaw.")
  :early_life   => ("Their life", "h", "63% of the flaws have shown by this age.")
  :early_shape  => ("Early shape", "", "A lower Weibull shape crowds them into the first hours.")
  :random_rate  => ("Per million hours", "", "One failure per million hours is 1,000 FIT.")
  :wear_life    => ("Wear-out life", "h", "63% of the parts would have worn out by this age.")
  :wear_shape   => ("Wear shape", "", "A higher Weibull shape makes a steeper wall.")
}
