// What each length of burn-in costs, with the cheapest marked.
import ../figures
import ../rules/burn_in { Bill, Outcome, Plan }
import ../state
import ./chart { Chart, Key, Measured }
import ./grip { Grip }
import ./plot { Axis, Plot, Point }

const height = 215.0

pub view CostChart() {
  var width = 500.0
  live plot =
    Plot(@width, height, Axis { high: F64(max(state.plan.longest(), 1)) }, cost_axis(state.plan))
  live chosen = @plot.pixel_within(total_of(state.chosen))
  live bill = state.chosen.bill
  live required = state.factory.required_hours

  <Measured id="cost-chart" width={edit @width}>
    <Chart
      plot={@plot}
      label="Cost against length of burn-in"
      x_title="Hours in the oven"
      y_title="Cost"
      y_unit={:dollars}
    >
      <Layers plot={@plot} plan={state.plan}/>
      if @required > 0 { <Shortfall plot={@plot} required={@required}/> }
      view overlay() {
        <path class="chosen" d="M{@chosen.x},{@chosen.y} V{@plot.bottom()}"/>
        if state.cheapest is some(cheapest) { <Cheapest plot={@plot} outcome={cheapest}/> }
      }
    </Chart>
    <Grip
      class="dot oven sideways"
      aria-label="Move the burn-in along its cost"
      at={@chosen}
      key_step={@plot.x.pixel(1.0) - @plot.left()}
      on.move={state.preview_burn_in(@plot.x.value(value.x))}
    />
  </Measured>
  <ul class="legend">
    <Key mark="layer returns">"Returns {figures.dollars(@bill.returns)}"</Key>
    <Key mark="layer scrap">"Scrap {figures.dollars(@bill.scrap)}"</Key>
    <Key mark="layer oven">"Oven time {figures.dollars(@bill.oven)}"</Key>
    if @required > 0 { <Key mark="shortfall">"Short of the requirement"</Key> }
  </ul>
}

view Shortfall(plot: Plot, required: Size) {
  live corner = Point { x: min(F64(required), plot.x.high), y: plot.y.high }

  <path class="shortfall" d={plot.box(Point { x: 0.0, y: 0.0 }, @corner)}/>
}

view Layers(plot: Plot, plan: Plan) {
  live returns = costs(plan, bill => bill.returns)
  live with_scrap = costs(plan, bill => bill.returns + bill.scrap)
  live totals = costs(plan, bill => bill.total())

  <path class="layer returns" d={plot.band(costs(plan, _ => 0), @returns)}/>
  <path class="layer scrap" d={plot.band(@returns, @with_scrap)}/>
  <path class="layer oven" d={plot.band(@with_scrap, @totals)}/>
  <path class="curve" d={plot.line(@totals)}/>
}

view Cheapest(plot: Plot, outcome: Outcome) {
  live at = plot.pixel_within(total_of(outcome))

  <g class="cheapest">
    <path d="M{@at.x},{plot.top() - 8.0} V{plot.bottom()}"/>
    <circle cx={@at.x} cy={@at.y} r="5"/>
    <text x={min(max(@at.x, plot.left() + 40.0), plot.right() - 36.0)} y="14" text-anchor="middle">
      if outcome.hours == 0 { "Cheapest: none" } else { "Cheapest: {outcome.hours} h" }
    </text>
  </g>
}

fn total_of(outcome: Outcome) -> Point {
  Point { x: F64(outcome.hours), y: F64(outcome.bill.total()) }
}

fn costs(plan: Plan, part_of: fn(Bill) -> Int) -> List<Point> {
  plan.outcomes.map(it => Point { x: F64(it.hours), y: F64(part_of(it.bill)) })
}

// A ruinous burn-in runs off the top, so that the dip around the cheapest can still be seen. A
// requirement can make the cheapest ruinous too, and then there's just room for it.
fn cost_axis(plan: Plan) -> Axis {
  dearest = F64(plan.outcomes.map(it => it.bill.total()).max() else 0)
  marked = plan.advice.cheapest().map(hours => F64(plan.after(hours).bill.total())) else 0.0
  room = max(F64(plan.after(0).bill.total()) * 2.5, marked)
  Axis { high: max(min(dearest, room), 10.0) * 1.08 }
}
