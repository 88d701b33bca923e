// What the user supplies.

part terms/inputs

// Amounts stop at 2^32 - 1, which keeps every total and every share exact.
pub type Amount = Int where 0 <= it <= 0xffff_ffff
pub type PositiveAmount = Int where 1 <= it <= 0xffff_ffff

// Up to this, no size or cost can take a center's pull beyond what a float holds.
pub type Exponent = F64 where 0.0 <= it <= 10.0

pub type Percent = Int where 1 <= it <= 100

// It stops short of 100, so that someone stays in every settlement.
pub type MoverPercent = Int where 0 <= it <= 99

pub data Settlement {
  name: Text,

  // The people that it starts with. It's never smaller, unless some are free to move.
  size: PositiveAmount,

  // The units that it wants of each service in each round, apart from those named below. With
  // movers, this is at its starting size.
  demand: Amount,
  demand_by_service: Map<Text, Amount> = Map(),

  // The most people that it can hold. With none, there's no limit.
  largest_size: PositiveAmount? = none,
}

pub fn Settlement.can_hold(self, people: Size) -> Bool { people <= (@largest_size else people) }

pub fn Settlement.demand_for(self, service: Str) -> Amount {
  claim result
    == if @demand_by_service.has(service) { @demand_by_service[service] } else { @demand }

  @demand_by_service.get(service) else @demand
}

// Its demand for a service when it has this many people. It's none if that's too large to count.
pub fn Settlement.demand_at(self, size: Size, service: Str, rules: Rules) -> Amount? {
  claim if result is some(units) { units == @wants(size, service, rules) }
  claim (result is none) == (@wants(size, service, rules) > 0xffff_ffff)

  given = @demand_for(service)
  if not rules.has_movers() { return given }
  Amount.of(try given.mul_div(size, @size, :half_up))
}

// The people who stay for good, which is all of them unless the rules have movers.
pub fn Settlement.stayers(self, rules: Rules) -> PositiveAmount {
  // The movers are the rule's percentage, rounded down.
  claim 0 <= @size * (rules.mover_percent else 0) - (@size - result) * 100 < 100

  @size - @size * (rules.mover_percent else 0) / 100
}

// The most movers that it can hold. It's none if there's no limit.
pub fn Settlement.room(self, rules: Rules) -> Size? {
  @largest_size.map(largest => Size(largest - @stayers(rules)))
}

// A road costs the same in both directions, in any unit that you like.
pub data Road { from: Text, to: Text, cost: Amount }

pub data Service {
  name: Text,

  // The trade that a shop needs in each round.
  threshold: Size,

  // The most that a customer will pay to travel to it. With none, they go wherever roads lead.
  range: Size? = none,

  // The rounds in a row that a shop has to fall short before it may close.
  patience: PositiveAmount = 3,
}

// How customers choose, and how centers grow.
pub data Rules {
  // A center's pull is size^size_exponent / (local_trip_cost + cost)^distance_exponent.
  size_exponent: Exponent = 1.0,
  distance_exponent: Exponent = 2.0,
  local_trip_cost: PositiveAmount = 1,

  // The people that a center can add to its starting size for each 100 units of trade in a round.
  people_per_100_trade: Amount = 20,

  // How much of the gap to the size that its trade supports a center closes in each round. With
  // movers, it's how much of a settlement's excess leaves.
  growth_percent: Percent = 25,

  // The sizes at which a village becomes a town, and a town a city.
  town_size: Size = 1_000,
  city_size: Size = 5_000,

  // How much of each settlement's starting size is free to move. With this, sizes change only by
  // moving, and `people_per_100_trade` plays no part in growth.
  mover_percent: MoverPercent? = none,
}

pub fn Rules.has_movers(self) -> Bool { @mover_percent is not none }

// Why an input was refused.
pub type Problem =
  | duplicate_settlement(Text)
  | duplicate_service(Text)
  | unknown_settlement(Text)
  | unknown_service(Text)
  | city_smaller_than_town
  | too_much_demand
  | starts_above_largest_size(Text)
  | too_much_demand_with_movers(settlement: Text, service: Text)

Problem is Shown {
  fn text(self) -> Text {
    match self {
      :duplicate_settlement(name) => "there are two settlements named {name}"
      :duplicate_service(name) => "there are two services named {name}"
      :unknown_settlement(name) => "there's no settlement named {name}"
      :unknown_service(name) => "there's no service named {name}"
      :city_smaller_than_town => "city_size is less than town_size"
      :too_much_demand => "this much demand could take a center's trade or size past 2^56"
      :starts_above_largest_size(name) => "{name} starts above its largest size"
      :too_much_demand_with_movers(settlement, service) =>
        "movers could take {settlement}'s demand for {service} past 2^32 - 1"
    }
  }
}
