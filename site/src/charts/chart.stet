// What every chart has: a size that follows the page's, axes, and an area that cuts off its marks.
import page
import ../figures
import ./plot { Plot }

pub type Unit = number | share | dollars

// A chart is drawn at its real size and not scaled, so that its text is as legible on a phone.
pub view Measured(id: HtmlName, edit width: F64, children: view(), ...div) {
  task follow_width {
    await page.watch_rect("#{id}", box => if box is some(it) { @width = max(it.width, 200.0) })
  }

  <div id={id} class="chart" ...>children()</div>
}

// `children` are the marks. What's in `overlay` isn't cut off at the axes.
pub view Chart(
  plot: Plot,
  label: Str,
  x_title: Str,
  y_title: Str,
  y_unit: Unit = :number,
  children: view(),
  overlay: view(),
  ...svg,
) {
  live inner_width = plot.right() - plot.left()
  live inner_height = plot.bottom() - plot.top()

  <svg viewBox="0 0 {plot.width} {plot.height}" role="img" aria-label={label} ...>
    <text class="axis-title" x="0" y="14">{y_title}</text>
    <text class="axis-title" x={plot.right()} y={plot.height - 4.0} text-anchor="end">
      {x_title}
    </text>
    <Ticks plot={plot} y_unit={y_unit}/>
    <svg
      x={plot.left()}
      y={plot.top() - 2.0}
      width={@inner_width}
      height={@inner_height + 2.0}
      viewBox="{plot.left()} {plot.top() - 2.0} {@inner_width} {@inner_height + 2.0}"
    >
      children()
    </svg>
    <path class="axis" d="M{plot.left()},{plot.bottom()} H{plot.right()}"/>
    overlay()
  </svg>
}

view Ticks(plot: Plot, y_unit: Unit) {
  for index, tick in plot.y.ticks(32.0) key index {
    y = plot.y.pixel(tick)
    <path class="grid" d="M{plot.left()},{y} H{plot.right()}"/>
    <text class="tick y" x={plot.left() - 8.0} y={y + 4.0} text-anchor="end">
      {tick_text(tick, y_unit)}
    </text>
  }
  for index, tick in plot.x.ticks(42.0) key index {
    x = plot.x.pixel(tick)
    <path class="axis" d="M{x},{plot.bottom()} v4"/>
    <text class="tick x" x={x} y={plot.bottom() + 18.0} text-anchor="middle">
      {figures.compact(tick)}
    </text>
  }
}

fn tick_text(value: F64, unit: Unit) -> Text {
  match unit {
    :number => figures.compact(value)
    :share => figures.percent(value)
    :dollars => "${figures.compact(value)}"
  }
}

// One entry in a chart's legend. `mark` is the class of its swatch.
pub view Key(mark: HtmlName, children: view()) {
  <li><span class="swatch {mark}"></span>children()</li>
}
