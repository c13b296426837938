import ../rules/samples { bathtub }

const ages = Scale { spacing: :cube_root, low: 0.0, high: 100_000.0, start: 0.0, end: 600.0 }

test "a handle ends up where it's dragged, along the ways that it can move" {
  (handle, to) = each(
    (Handle.early, Point { x: 700.0, y: 20.0 }),
    (Handle.floor, Point { x: 9.0, y: 0.7 }),
    (Handle.wear_start, Point { x: 25_000.0, y: 1.0 }),
    (Handle.wear_life, Point { x: 81_000.0, y: 1.0 }),
  )
  var curve = bathtub
  handle.drag(edit curve, to)
  place = handle.place(curve, ages)
  expect handle.freedom == :up_and_down or place.x.is_near(to.x, to.x * 0.005)
  expect handle.freedom == :sideways or place.y.is_near(to.y, to.y * 0.005)
}

test "wear-out that's dragged to start after its life just gets as steep as it can" {
  var curve = bathtub
  Handle.wear_start.drag(edit curve, Point { x: 90_000.0, y: 1.0 })
  expect (curve.wear_out.shape, curve.wear_out.life) == (30.0, 40_000.0)
}

test "a drag to anywhere changes only its own cause" (
  before: Curve,
  handle: Handle,
  x: u32,
  y: u16,
) {
  var curve = before
  handle.drag(edit curve, Point { x: F64(x), y: F64(y) + 0.001 })
  expect handle.cause == :early or curve.early == before.early
  expect handle.cause == :random or curve.random == before.random
  expect handle.cause == :wear_out or curve.wear_out == before.wear_out
  expect handle.place(curve, ages).y.is_finite()
}
