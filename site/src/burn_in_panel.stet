// Where the length of burn-in is chosen, beside what it leads to.
import icons { Icon }
import ./cause_bars { CauseBars }
import ./charts/cost_chart { CostChart }
import ./figures
import ./state

pub view BurnInPanel() {
  <section class="panel" id="burn-in">
    <header>
      <h2>"Choose the burn-in"</h2>
      <small class="muted">"For {state.factory.shipped.with_commas()} parts shipped"</small>
    </header>
    <Advice/>
    if state.has_shared_age {
      <Caveat>
        "Several failures share a single age. Those ages are taken as exact, so this advice can be wrong if they were readouts. Write a readout as a range from the one before, as in 24-48 F 3."
      </Caveat>
    }
    <LengthSlider/>
    if state.factory.required_hours > 0 { <Compliance/> }
    <Effects/>
    <CauseBars/>
    <CostChart/>
    if state.needs_mending {
      <Caveat>
        "These figures come from your curve, which can't be checked until the records are mended."
      </Caveat>
    } else {
      <RecordsCaveats/>
    }
    <OvenCaveats/>
  </section>
}

view Advice() {
  live cheapest = state.plan.advice.cheapest()

  <div class="advice" class.is-unmet={@cheapest is none}>
    <p role="status">
      match state.plan.advice {
        :never_falls => {
          <strong>"Don't burn in"</strong>
          "The failure rate never falls, so the oven can't prevent a return."
        }
        :does_not_pay => {
          <strong>"Burn-in doesn't pay"</strong>
          "No length that's on offer saves more than it costs."
        }
        :burn_in(hours) => {
          <strong>"Burn in for {in_words(hours)}"</strong>
          <Price hours={hours}/>
        }
        :only_required(hours) => {
          <strong>"Only the requirement calls for {in_words(hours)}"</strong>
          <Price hours={hours}/>
          if state.curve.never_falls() {
            " The failure rate never falls, so the oven can't prevent a return."
          } else {
            " A burn-in of this length saves nothing on returns."
          }
        }
        :cannot_be_met => {
          <strong>"The requirement can't be met"</strong>
          "A burn-in of {in_words(state.factory.required_hours)} or more would scrap over 99% of the parts."
        }
      }
    </p>
    <button
      class="small"
      disabled={@cheapest is none or @cheapest == state.chosen.hours}
      on.click={if @cheapest is some(hours) { choose(hours) }}
    >
      "Go to the cheapest"
    </button>
  </div>
}

// Compares the cheapest length with no burn-in, and with the cheapest if nothing were required.
view Price(hours: Size) {
  live total = state.plan.after(hours).bill.total()
  live saving = state.untreated.bill.total() - @total
  live unrequired = state.plan.after(state.plan.unrequired)
  live added = @total - @unrequired.bill.total()

  if @saving == 0 {
    "That costs the same as no burn-in."
  } else {
    side = if @saving > 0 { "cheaper" } else { "dearer" }
    "That's {figures.dollars(@saving.abs())} {side} than no burn-in."
  }
  if @added > 0 {
    " The requirement costs {figures.dollars(@added)}."
    " Without it, the cheapest would be {in_words(@unrequired.hours)}."
  } else if state.factory.required_hours > 0 {
    " The requirement adds no cost."
  }
}

fn in_words(hours: Size) -> Text {
  if hours == 0 { "no burn-in" } else { hours.with_noun("hour", "hours") }
}

fn choose(hours: Size) { state.change(study => study.burn_in_hours = hours) }

view LengthSlider() {
  var is_held = false

  fn grab(event: PointerEvent) {
    if event.button != 0 { return }
    @is_held = true
    state.begin_gesture()
  }

  // Each press of a key is a gesture of its own. A pointer's lasts until it's let go or dropped.
  fn slide(hours: Size) {
    if not @is_held { state.begin_gesture() }
    state.preview_burn_in(F64(hours))
  }

  fn let_go(keeps_change: Bool) {
    @is_held = false
    if keeps_change { state.finish_gesture() } else { state.cancel_gesture() }
  }

  // A slider that's let go where it started sends no change, so its pointerup ends the gesture too.
  <div class="length">
    <label for="length">"Time in the oven"</label>
    <input
      id="length"
      type="range"
      min="0"
      max={state.plan.longest()}
      value={state.chosen.hours}
      on.pointerdown={grab(event)}
      on.input={slide(value)}
      on.change={let_go(true)}
      on.pointerup={let_go(true)}
      on.pointercancel={let_go(false)}
    />
    <output for="length">"{state.chosen.hours.with_commas()} h"</output>
  </div>
}

// This has a line either way, so that the chart below holds still while its dot is dragged.
view Compliance() {
  live required = state.factory.required_hours.with_commas()
  live is_short = state.chosen.hours < state.factory.required_hours

  <p class="compliance" class.is-off={@is_short} role="status">
    if @is_short {
      <Icon name={icons.triangle_alert}/>
      "Short of the {@required} h requirement."
    } else {
      <Icon name={icons.circle_check}/>
      "Meets the {@required} h requirement."
    }
  </p>
}

view Effects() {
  live chosen = state.chosen
  live scrap_share = @chosen.scrapped / (@chosen.scrapped + F64(state.factory.shipped))
  live more_returns = figures.count(@chosen.returned) - figures.count(state.untreated.returned)
  live more_cost = @chosen.bill.total() - state.untreated.bill.total()

  <dl class="effects">
    <Effect title="Scrapped" figure={figures.whole(@chosen.scrapped)}>
      "{figures.percent(@scrap_share)} of those built"
    </Effect>
    <Effect title="Life used up" figure={figures.hours(@chosen.age)}>
      if state.curve.has(:wear_out) {
        "{figures.percent(@chosen.age / state.curve.wear_out.life)} of wear-out life"
      } else {
        "but nothing wears out"
      }
    </Effect>
    <Effect
      title="Warranty returns"
      figure={figures.whole(@chosen.returned)}
      change={@more_returns}
    >
      {compared(@more_returns, @more_returns.abs().with_commas(), "fewer")}
    </Effect>
    <Effect title="Total cost" figure={figures.dollars(@chosen.bill.total())} change={@more_cost}>
      {compared(@more_cost, figures.dollars(@more_cost.abs()), "less")}
    </Effect>
  </dl>
}

view Effect(title: Str, figure: Str, change: Int = 0, children: view()) {
  <div>
    <dt>{title}</dt>
    <dd class="figure">{figure}</dd>
    <dd class="note" class.better={change < 0} class.worse={change > 0}>children()</dd>
  </div>
}

fn compared(change: Int, size: Str, word_for_less: Str) -> Text {
  if change == 0 { return "no change" }
  "{size} {if change < 0 { word_for_less } else { "more" }}"
}

view RecordsCaveats() {
  live warranty_end = (state.cheapest?.age else 0.0) + F64(state.factory.warranty_hours)

  if state.tally.failed == 0 {
    <Caveat>
      "No part in the records failed, so there's nothing to fit. The curve is only a guess."
    </Caveat>
  }
  if state.mismatch is not none {
    <Caveat>"These figures come from your curve, which doesn't agree with the records."</Caveat>
  }
  if state.unwatched_until is some(age) and state.plan.advice is :burn_in(_) {
    <Caveat>
      "The first failures came at some time in the first {figures.hours(age)} of use. An earlier readout would make this advice surer."
    </Caveat>
  }
  if @warranty_end > state.longest_test {
    <Caveat>
      "The records end at {figures.hours(state.longest_test)}, before the warranty does. Returns after that are the curve's guess."
    </Caveat>
  }
}

view OvenCaveats() {
  if state.plan.longest() < state.factory.oven_limit {
    <Caveat>
      "More than {state.plan.longest()} h in the oven would scrap over 99% of the parts."
    </Caveat>
  } else if state.plan.unrequired == state.factory.oven_limit {
    <Caveat>"The cheapest is the longest that you allow. A longer burn-in might save more."</Caveat>
  }
}

view Caveat(children: view()) {
  <p class="caveat"><Icon name={icons.triangle_alert}/><span>children()</span></p>
}
