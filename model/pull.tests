test "pull is positive and finite at the extremes" {
  rules = Rules { size_exponent: 10.0, distance_exponent: 10.0, local_trip_cost: 0xffff_ffff }
  pull = attraction(each(1, 1 << 56), rules) * ease(each(0, 1 << 62), rules)
  expect pull > 0.0 and pull.is_finite()
}
