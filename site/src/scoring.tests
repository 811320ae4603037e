test "a match is a catch only if the tossed sock makes it in flight" {
  matched = Meeting { outcome: :matched, a: 2, b: 3 }
  expect feat_of(matched, 2) == :caught and feat_of(matched, 3) == :caught
  expect feat_of(matched, 5) == :tumbled and feat_of(matched, none) == :tumbled
}

test "a highlight is shown midway between the socks that met" {
  cloths = [0.0, 100.0, 140.0].map(x => Cloth(:wool, Vector(x, 50.0)))
  var tally = Tally {}
  shown = record(edit tally, [Meeting { outcome: :tangled, a: 1, b: 2 }], none, cloths)
  expect shown[0].position.distance_to(Vector(120.0, 50.0)) < 1.0
}
