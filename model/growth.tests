test "trade adds to the starting size" {
  expect supported_size(200, 0, Rules {}) == 200
  expect supported_size(200, 1_004, Rules {}) == 400
  expect supported_size(200, 1 << 56, Rules { people_per_100_trade: 100 }) is none
}

test "a center closes a part of the gap in each round" {
  expect step_toward(200, 600, 25) == 300 and step_toward(600, 200, 25) == 500
  expect step_toward(200, 201, 1) == 201 and step_toward(200, 600, 100) == 600
}
