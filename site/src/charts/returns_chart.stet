// Returns in each period of the warranty, against what they'd be without burn-in.
import ../rules/curve { Cause }
import ../rules/returns { Period }
import ./chart { Chart, Key, Measured }
import ./plot { Axis, Plot, Point }

const height = 260.0

pub view ReturnsChart(before: List<Period>, after: List<Period>) {
  var width = 500.0
  live tallest = (before + after).map(period => period.of_causes(Cause.all)).max() else 0.0
  live plot = Plot(
    @width,
    height,
    Axis { high: before.last()?.to else 1.0 },
    Axis { high: max(@tallest, 1.0) * 1.05 },
  )

  <Measured id="returns-chart" width={edit @width}>
    <Chart
      plot={@plot}
      label="Returns against time since shipping"
      x_title="Hours of use since shipping"
      y_title="Returns in each twelfth of the warranty"
    >
      for index, period in after key index {
        <Column plot={@plot} period={period} without={before[index].of_causes(Cause.all)}/>
      }
    </Chart>
  </Measured>
  <ul class="legend">
    <Key mark="early">"Early"</Key>
    <Key mark="random">"Random"</Key>
    <Key mark="wear_out">"Wear-out"</Key>
    <Key mark="before">"Without burn-in"</Key>
    <Key mark="prevented">"Prevented"</Key>
  </ul>
}

view Column(plot: Plot, period: Period, without: F64) {
  live left = period.from + (period.to - period.from) * 0.1
  live right = period.to - (period.to - period.from) * 0.1
  live total = period.of_causes(Cause.all)

  fn block(low: F64, high: F64) -> Text {
    plot.box(Point { x: @left, y: low }, Point { x: @right, y: high })
  }

  <g class="period">
    for index, cause in Cause.all key index {
      <path
        class="returned {cause.name}"
        d={block(period.of_causes(Cause.all[..index]), period.of_causes(Cause.all[..index + 1]))}
      />
    }
    if without > @total * 1.001 { <path class="prevented" d={block(@total, without)}/> }
    <path
      class="before"
      d={plot.line([Point { x: @left, y: without }, Point { x: @right, y: without }])}
    />
  </g>
}
