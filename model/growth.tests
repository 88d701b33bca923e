test "a tier begins at its size" {
  expect [999, 1_000, 4_999, 5_000].map(size => tier(size, Rules {}).name)
    == ["village", "town", "town", "city"]
}

test "trade adds to the starting size" {
  expect supported_size(200, 0, Rules {}) == 200
  expect supported_size(200, 1_004, Rules {}) == 400
  expect supported_size(200, 1 << 56, Rules { people_per_100_trade: 100 }) is none
}

test "a center closes a part of the gap in each round" {
  expect next_size(200, 600, 25) == 300 and next_size(600, 200, 25) == 500
  expect next_size(200, 201, 1) == 201 and next_size(200, 600, 100) == 600
}

test "pull is positive and finite at the extremes" {
  rules = Rules { size_exponent: 10.0, distance_exponent: 10.0, local_trip_cost: 0xffff_ffff }
  pull = attraction(each(1, 1 << 56), rules) * ease(each(0, 1 << 62), rules)
  expect pull > 0.0 and pull.is_finite()
}
