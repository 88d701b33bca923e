// What the user supplies.

// Amounts stop at 2^32 - 1, which keeps every total and every share exact.
pub type Amount = Int where 0 <= it <= 0xffff_ffff
pub type PositiveAmount = Int where 1 <= it <= 0xffff_ffff

// Up to this, no size or cost can take a center's pull beyond what a float holds.
pub type Exponent = F64 where 0.0 <= it <= 10.0

pub type Percent = Int where 1 <= it <= 100

pub data Service {
  name: Text,

  // The trade that a shop needs in each round.
  threshold: Size,

  // The most that a customer will pay to travel to it. With none, they go wherever roads lead.
  range: Size? = none,

  // The rounds in a row that a shop has to fall short before it may close.
  patience: PositiveAmount = 3,
}

// How customers choose, and how centers grow.
pub data Rules {
  // A center's pull is size^size_exponent / (local_trip_cost + cost)^distance_exponent.
  size_exponent: Exponent = 1.0,
  distance_exponent: Exponent = 2.0,
  local_trip_cost: PositiveAmount = 1,

  // The people that a center can add to its starting size for each 100 units of trade in a round.
  people_per_100_trade: Amount = 20,

  // How much of the gap to the size that its trade supports a center closes in each round.
  growth_percent: Percent = 25,

  // The sizes at which a village becomes a town, and a town a city.
  town_size: Size = 1_000,
  city_size: Size = 5_000,
}
