// How a center's size draws customers, and how a journey puts them off. Its pull on a customer is
// the product of the two.

import ./inputs { Rules }

pub fn attraction(size: Size, rules: Rules) -> F64 { F64(size).pow(rules.size_exponent) }

pub fn ease(cost: Int, rules: Rules) -> F64 {
  F64(rules.local_trip_cost + cost).pow(-rules.distance_exponent)
}
