test "a tier begins at its size" {
  expect [999, 1_000, 4_999, 5_000].map(size => tier_of(size, Rules {}).name)
    == ["village", "town", "town", "city"]
}
