// The bathtub itself: failure rate against age, over the rates that the records show.
import ../rules/curve { Cause, Curve, million }
import ../rules/drawn_rate
import ../rules/spans { Span }
import ../state
import ./chart { Chart, Key, Measured }
import ./grip { Grip }
import ./handles { Handle }
import ./plot { Plot, Point }
import ./timeline { ShippingGrip, Timeline }

pub view RateChart() {
  var width = 720.0
  live height = (@width * 0.58).clamp(300.0, 400.0).round()
  live plot = Plot(@width, @height, state.frame.ages, state.frame.rates)

  <Measured id="rate-chart" width={edit @width}>
    <Chart
      plot={@plot}
      label="Failure rate against age"
      x_title="Age in hours, stretched near zero"
      y_title="Failures per million hours"
    >
      <Layers plot={@plot} curve={state.curve}/>
      <Timeline plot={@plot}/>
      for index, span in state.drawn_spans key index { <ObservedRate plot={@plot} span={span}/> }
      <path class="curve" d={@plot.line(rates(@plot, state.curve, Cause.all))}/>
    </Chart>
    <ShippingGrip plot={@plot}/>
    for handle in Handle.all {
      if state.curve.has(handle.cause) { <CurveGrip plot={@plot} handle={handle}/> }
    }
  </Measured>
  <ul class="legend">
    <Key mark="curve">"Your curve: drag its dots"</Key>
    if not state.needs_mending {
      <Key mark="observed">"Rate in the records, with its 95% range"</Key>
    }
  </ul>
}

view CurveGrip(plot: Plot, handle: Handle) {
  <Grip
    class="dot {handle.cause.name} {handle.freedom.name}"
    aria-label={handle.label}
    data-tip={handle.tip}
    at={plot.pixel_within(handle.place(state.curve, plot.x))}
    on.move={state.preview(study => handle.drag(edit study.curve, plot.value(value)))}
  />
}

// The causes are stacked, with random failures as the floor of the tub.
view Layers(plot: Plot, curve: Curve) {
  live base = rates(plot, curve, [])
  live floor = rates(plot, curve, [:random])
  live walls = rates(plot, curve, [:random, :early])

  <path class="layer random" d={plot.band(@base, @floor)}/>
  <path class="layer early" d={plot.band(@floor, @walls)}/>
  <path class="layer wear_out" d={plot.band(@walls, rates(plot, curve, Cause.all))}/>
}

view ObservedRate(plot: Plot, span: Span) {
  live limits = drawn_rate.limits(span)
  live rate = drawn_rate.rate(span) * million

  <path
    class="observed-range"
    d={plot.box(
      Point { x: span.from, y: @limits.0 * million },
      Point { x: span.to, y: @limits.1 * million },
    )}
  />
  <path
    class="observed"
    d={plot.line([Point { x: span.from, y: @rate }, Point { x: span.to, y: @rate }])}
  />
}

// The line starts just after age zero, where the rate may be infinite.
fn rates(plot: Plot, curve: Curve, causes: [Cause]) -> List<Point> {
  earliest = plot.x.value_at_share(0.001)
  plot.x.samples(240).map(age => {
    Point { x: age, y: causes.sum(cause => curve.rate_of(cause, max(age, earliest))) * million }
  })
}
