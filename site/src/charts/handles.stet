// The points at which the curve can be dragged, and what dragging each one does to it. A point's x
// is an age in hours, and its y is a rate per million hours.
import ../rules/curve { Cause, Curve, million }
import ../rules/setting { set_rounded }
import ./plot { Point }
import ./scale { Scale }

pub type Freedom = any_way | up_and_down | sideways

pub table Handle | cause: Cause | freedom: Freedom | label: Str                   | tip: Str {
  early          | :early       | :any_way         | "Move the early failures"    | "Up for more weak parts, right for ones that last longer"
  floor          | :random      | :up_and_down     | "Move the random failures"   | "Up for more random failures"
  wear_start     | :wear_out    | :sideways        | "Move the start of wear-out" | "1% have worn out here. Right for a steeper wall"
  wear_life      | :wear_out    | :sideways        | "Move the wear-out life"     | "63% have worn out here. Right for a longer life"
}

// This is the hazard at which 1% of the parts have failed.
const start_hazard = 0.01005

pub fn Handle.place(self, curve: Curve, ages: Scale) -> Point {
  match self {
    :early => on_curve(curve, curve.early.life)
    :floor => Point { x: bottom_of_tub(curve, ages), y: curve.random.per_million_hours }
    :wear_start =>
      on_curve(curve, curve.wear_out.life * start_hazard.pow(1.0 / curve.wear_out.shape))
    :wear_life => on_curve(curve, curve.wear_out.life)
  }
}

pub fn Handle.drag(self, edit curve: Curve, to: Point) {
  match self {
    :early => drag_early(edit curve, to)
    :floor => set_rounded(edit curve, :random_rate, to.y)
    :wear_start => {
      share_of_life = min(to.x / curve.wear_out.life, 0.999)
      set_rounded(edit curve, :wear_shape, start_hazard.ln() / share_of_life.ln())
    }
    :wear_life => set_rounded(edit curve, :wear_life, to.x)
  }
}

fn on_curve(curve: Curve, age: F64) -> Point { Point { x: age, y: curve.rate(age) * million } }

// The floor's handle sits where the walls are lowest, or in the middle if there are none.
fn bottom_of_tub(curve: Curve, ages: Scale) -> F64 {
  floor = curve.random.per_million_hours / million
  samples = ages.samples(100)[15..85]
  lowest = samples.map(age => curve.rate(age)).min() else floor
  flat = samples.filter(age => curve.rate(age) <= lowest * 1.05)
  flat[flat.size / 2]
}

// The early failures make up the gap between the point and the other causes. At their own `life`,
// their rate is flaws × shape / (e × life).
fn drag_early(edit curve: Curve, to: Point) {
  set_rounded(edit curve, :early_life, to.x)
  life = curve.early.life
  wanted = to.y / million
  others = curve.rate_of(:random, life) + curve.rate_of(:wear_out, life)
  flaws = max(wanted - others, wanted / 100.0) * life * 1.0.exp() / curve.early.shape
  set_rounded(edit curve, :weak_percent, -100.0 * (-flaws).expm1())
}
