// How size draws customers, and how their trade changes size.

import ./inputs { Percent, Rules }

pub type Tier = village | town | city

pub fn tier(size: Size, rules: Rules) -> Tier {
  claim (result is :city) == (size >= rules.city_size)
  claim (result is :village) == (size < min(rules.town_size, rules.city_size))

  if size >= rules.city_size { :city } else if size >= rules.town_size { :town } else { :village }
}

pub fn attraction(size: Size, rules: Rules) -> F64 { F64(size).pow(rules.size_exponent) }

pub fn ease(cost: Int, rules: Rules) -> F64 {
  F64(rules.local_trip_cost + cost).pow(-rules.distance_exponent)
}

// The size that a center tends to if its trade stays the same. It's none if that's too large to
// count.
pub fn supported_size(starting_size: Size, trade: Size, rules: Rules) -> Size? {
  claim if result is some(size) {
    size == starting_size + trade * rules.people_per_100_trade / 100
  }

  people = try Size.of(try trade.mul_div(rules.people_per_100_trade, 100, :floor))
  Size.of(starting_size + people)
}

// The step is rounded up, so that a center gets all the way to its supported size.
pub fn next_size(size: Size, supported: Size, percent: Percent) -> Size {
  claim min(size, supported) <= result <= max(size, supported)
  claim (result == size) == (supported == size)

  step = ((supported - size).abs() * percent).ceil_div(100)
  if supported > size { size + step } else { size - step }
}
