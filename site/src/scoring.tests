test "a match is a catch only if the tossed sock makes it in flight" {
  matched = Meeting { outcome: :matched, a: 2, b: 3 }
  expect feat_of(matched, 2) == :caught and feat_of(matched, 3) == :caught
  expect feat_of(matched, 5) == :tumbled and feat_of(matched, none) == :tumbled
}
