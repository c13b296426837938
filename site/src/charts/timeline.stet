// Shows on the rate chart which ages a part spends in the oven, and which under warranty.
import ../state
import ./grip { Grip }
import ./plot { Plot, Point }

const strip_height = 20.0

pub view Timeline(plot: Plot) {
  live shipping = plot.x.pixel_within(state.chosen.age)
  live warranty_end = plot.x.pixel_within(state.chosen.age + F64(state.factory.warranty_hours))

  <rect
    class="heat"
    x={plot.left()}
    y={plot.top()}
    width={@shipping - plot.left()}
    height={plot.bottom() - plot.top()}
  />
  <path class="chosen" d="M{@shipping},{plot.top()} V{plot.bottom()}"/>
  <Stage plot={plot} name="Oven" from={plot.left()} to={@shipping} class="oven"/>
  <Stage plot={plot} name="Warranty" from={@shipping} to={@warranty_end} class="warranty"/>
}

view Stage(plot: Plot, name: Str, from: F64, to: F64, ...g) {
  live has_room = to - from > F64(name.size) * 7.0 + 24.0

  <g class="stage" ...>
    <rect x={from} y={plot.bottom() - strip_height} width={to - from} height={strip_height}/>
    if @has_room {
      <text x={(from + to) / 2.0} y={plot.bottom() - 6.0} text-anchor="middle">{name}</text>
    }
  </g>
}

pub view ShippingGrip(plot: Plot) {
  live x = plot.x.pixel_within(state.chosen.age)

  <Grip
    class="dot oven sideways"
    aria-label="Move the burn-in along the curve"
    data-tip="Parts ship at this age. Right for a longer burn-in"
    at={Point { x: @x, y: plot.bottom() - strip_height / 2.0 }}
    key_step={plot.x.pixel(state.factory.age_after(state.chosen.hours + 1)) - @x}
    on.move={state.preview_burn_in(plot.x.value(value.x) / state.factory.acceleration)}
  />
}
