test "the arc passes through the point that was aimed at" {
  fabric = each(Fabric.wool, Fabric.cotton, Fabric.nylon)
  target = each(Vector(-200.0, -60.0), Vector(0.0, -220.0), Vector(-80.0, 230.0))
  arc = Aim.through(target, fabric).arc(fabric)
  expect arc.any(point => point.distance_to(target) < 0.01)
}

test "pointing anywhere, even far outside the drum, gives an arc from the hand" (
  fabric: Fabric,
  x: i16,
  y: i16,
) {
  expect Aim.through(Vector(F64(x), F64(y)), fabric).arc(fabric).first() == hand
}

test "0 degrees is to the left, and 90 is up" {
  expect Aim.nearest(0.0, 0.5).velocity().distance_to(Vector(-550.0, 0.0)) < 0.001
  expect Aim.nearest(90.0, 7.0).velocity().distance_to(Vector(0.0, -1100.0)) < 0.001
}
