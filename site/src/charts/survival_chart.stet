// The survival that the curve implies, over the survival that the records show.
import ../figures
import ../rules/survival { Step }
import ../state
import ./chart { Chart, Key, Measured }
import ./plot { Axis, Plot, Point }
import ./scale { round_up }

const height = 260.0

pub view SurvivalChart() {
  var width = 720.0
  var pointer_x: F64? = none
  live plot = Plot(@width, height, state.frame.ages, share_axis(state.steps))
  live age = if @pointer_x is some(x) {
    @plot.x.value(x)
  } else {
    F64(state.factory.warranty_hours)
  }

  live implied = @plot.x.samples(240).map(it => Point { x: it, y: state.curve.survival(it) })

  <Measured
    id="survival-chart"
    width={edit @width}
    on.pointermove={@pointer_x = event.x}
    on.pointerleave={@pointer_x = none}
  >
    <Chart
      plot={@plot}
      label="Share still working against age"
      x_title="Age in hours, stretched near zero"
      y_title="Still working"
      y_unit={:share}
    >
      <Estimate plot={@plot} steps={state.steps}/>
      <path class="curve" d={@plot.line(@implied)}/>
      <path class="crosshair" d="M{@plot.x.pixel(@age)},{@plot.top()} V{@plot.bottom()}"/>
    </Chart>
  </Measured>
  <ul class="legend">
    <Key mark="curve">"Your curve"</Key>
    <Key mark="estimate">"The records (Kaplan–Meier), with their 95% range"</Key>
    <Key mark="survivors">"Left the test still working"</Key>
  </ul>
  <Readout age={@age} is_warranty={@pointer_x is none}/>
}

view Estimate(plot: Plot, steps: List<Step>) {
  live marks = steps.filter(step => step.row.survived > 0).map(step => {
    "M{plot.x.pixel(step.row.hours()).to_fixed(1)},{(plot.y.pixel(step.working) - 7.0).to_fixed(1)} v14"
  })

  <path
    class="estimate-range"
    d={plot.band(stairs(steps, it => it.low), stairs(steps, it => it.high))}
  />
  <path class="estimate" d={plot.line(stairs(steps, it => it.working))}/>
  <path class="survivors" d={@marks.join(" ")}/>
}

view Readout(age: F64, is_warranty: Bool) {
  <dl class="readout">
    <div>
      <dt>
        if is_warranty { "Warranty's length" } else { "At age" }
      </dt>
      <dd>{figures.hours(age)}</dd>
    </div>
    <div><dt>"Your curve"</dt><dd>{figures.percent(state.curve.survival(age))}</dd></div>
    <div>
      <dt>"The records"</dt>
      <dd>{survival.working_at(state.steps, age).map(figures.percent) else "Not tested"}</dd>
    </div>
    <div>
      <dt>"Parts at risk"</dt><dd>{survival.at_risk_at(state.steps, age).with_commas()}</dd>
    </div>
  </dl>
}

fn stairs(steps: [Step], share_in: fn(Step) -> F64) -> List<Point> {
  var points: List<Point> = [Point { x: 0.0, y: 1.0 }], share = 1.0
  for step in steps {
    points.push(Point { x: step.row.hours(), y: share })
    share = share_in(step)
    points.push(Point { x: step.row.hours(), y: share })
  }

  points
}

// If nearly every part survived, the axis shows just the top few percent. It doesn't follow the
// curve, so that it holds still during a drag.
fn share_axis(steps: [Step]) -> Axis {
  last = steps.last() else return Axis { high: 1.0 }
  lost = max(1.0 - last.low, max(3.0 / F64(steps[0].row.at_risk), 1e-5))
  Axis { low: max(1.0 - round_up(lost * 1.1), 0.0), high: 1.0 }
}
