// Everything that's refused, what the refusal says, and which comes first.

import markettowns {
  Amount, MoverPercent, PositiveAmount, Problem, Region, Road, Rules, Service, Settlement,
}
import ./helpers { settle, sizes }
import ./maps { ash_to_elm, baker, first_map, half_move, place, valley }

fn refusal_of(start: fn() -> Region fails Problem) -> Text? {
  _ = start() catch problem { return "{problem}" }
  none
}

test "a refusal says what to mend" {
  problems: List<Problem> = [
    :duplicate_settlement("Ash"),
    :duplicate_service("baker"),
    :unknown_settlement("Yew"),
    :unknown_service("bakr"),
    :city_smaller_than_town,
    :too_much_demand,
    :starts_above_largest_size("Ash"),
    :too_much_demand_with_movers("Inn", "smith"),
  ]
  expect problems.map(problem => "{problem}") == [
    "there are two settlements named Ash",
    "there are two services named baker",
    "there's no settlement named Yew",
    "there's no service named bakr",
    "city_size is less than town_size",
    "this much demand could take a center's trade or size past 2^56",
    "Ash starts above its largest size",
    "movers could take Inn's demand for smith past 2^32 - 1",
  ]
}

test "of several faults, each is named once those before it are mended" {
  misspelled: Map<Text, Amount> = Map.of_pairs([("bakr", 5)])
  var settlements: List<Settlement> = [
    Settlement {
      name: "Ash",
      size: 800,
      demand: 500,
      demand_by_service: misspelled,
      largest_size: 799,
    },
    place("Ash", 100),
  ]
  var services = List.filled(2, Service { name: "baker", threshold: 200 })
  var rules = Rules { city_size: 999 }
  roads = [Road { from: "Ash", to: "Yew", cost: 3 }]
  expect Region.new(settlements, roads, services, rules) fails :city_smaller_than_town

  rules = Rules {}
  expect Region.new(settlements, roads, services, rules) fails :duplicate_settlement("Ash")

  settlements[1].name = "Elm"
  expect Region.new(settlements, roads, services, rules) fails :duplicate_service("baker")

  services.truncate(1)
  expect Region.new(settlements, roads, services, rules) fails :unknown_service("bakr")

  settlements[0].demand_by_service = Map()
  expect Region.new(settlements, roads, services, rules) fails :starts_above_largest_size("Ash")

  settlements[0].largest_size = none
  expect Region.new(settlements, roads, services, rules) fails :unknown_settlement("Yew")
}

test "a city can't be smaller than a town" {
  expect Region.new([], [], [], Rules { town_size: 9, city_size: 8 }) fails :city_smaller_than_town
  expect Region.new([], [], [], Rules { town_size: 9, city_size: 9 }) succeeds
}

test "names have to be distinct" {
  ash = place("Ash", 100)
  expect Region.new([ash, ash], [], []) fails :duplicate_settlement("Ash")
  expect Region.new([], [], [baker, baker]) fails :duplicate_service("baker")
}

test "a misspelled name is refused" {
  road = each(Road { from: "Ash", to: "Elm", cost: 1 }, Road { from: "Elm", to: "Ash", cost: 1 })
  expect Region.new([place("Ash", 100)], [road], []) fails :unknown_settlement("Elm")

  hungry = Settlement { ..place("Ash", 100), demand_by_service: Map.of_pairs([("bakr", 5)]) }
  expect Region.new([hungry], [], [baker]) fails :unknown_service("bakr")
}

test "a road to nowhere is refused" {
  var region = valley()
  road = Road { from: "Ash", to: "Yew", cost: 1 }
  expect region.try_road(road, 9) fails :unknown_settlement("Yew")
  expect region.add_road(road) fails :unknown_settlement("Yew")
}

test "names keep their case" {
  settlements = [Settlement { name: "Ash", size: 800, demand: 500 }, place("ash", 300)]
  var region = Region.new(settlements, [], [Service { name: "baker", threshold: 200, range: 3 }])
  expect region.add_road(Road { from: "ASH", to: "ash", cost: 3 }) fails :unknown_settlement("ASH")
  expect sizes(settle(edit region)) == [900, 360] and region.round == 15
}

test "a settlement may start at its largest size, but not above it" {
  expect first_map(each(800, 0xffff_ffff)) succeeds
  expect first_map(each(1, 799)) fails :starts_above_largest_size("Ash")
}

test "the refusal names the first settlement that's too large" {
  settlements = [("Ash", 5), ("Oak", 6), ("Elm", 9)].map(((name, size)) => {
    Settlement { name, size, demand: 0, largest_size: 5 }
  })

  rules = each(Rules {}, Rules { mover_percent: 50 })
  expect Region.new(settlements, [], [], rules) fails :starts_above_largest_size("Oak")
}

test "demand that could grow a center too large to count is refused" {
  huge = Settlement { name: "Ash", size: 1, demand: 0xffff_ffff }
  rules = Rules { people_per_100_trade: 0xffff_ffff }
  expect Region.new([huge], [], [baker], rules) fails :too_much_demand
}

// A map whose 2^32 - 1 units, over two settlements and two services, support 2^56 - 2^24 people.
fn boom(oak_size: PositiveAmount) -> Region {
  demand_by_service: Map<Text, Amount> = Map.of_pairs([("smith", (1 << 30) - 1)])
  settlements = [
    Settlement { name: "Ash", size: 1, demand: 1 << 30, demand_by_service },
    Settlement { name: "Oak", size: oak_size, demand: 1 << 30 },
  ]
  services = ["baker", "smith"].map(name => Service { name, threshold: 1 << 30 })
  rules = Rules { size_exponent: 10.0, people_per_100_trade: 100 << 24, growth_percent: 100 }
  Region.new(settlements, [Road { from: "Ash", to: "Oak", cost: 0 }], services, rules)
}

test "a center can grow to 2^56, and a map that could take one further is refused" {
  var region = boom(1 << 24)
  region.run(9)
  expect region.is_settled and sizes(region.report()) == [1, 1 << 56]
  expect boom((1 << 24) + 1) fails :too_much_demand
}

// Ash would have three people if both of Elm's movers lived there.
fn crowded(ash: Settlement, rules: Rules = half_move) -> Region {
  Region.new([ash, Settlement { name: "Elm", size: 4, demand: 0 }], [], [baker], rules)
}

test "a map is refused if all its movers could take one demand past 2^32 - 1" {
  fits = Settlement { name: "Ash", size: 1, demand: 1_431_655_765 }
  too_much = Settlement { ..fits, demand: 1_431_655_766 }
  expect crowded(fits) succeeds
  expect crowded(too_much) fails :too_much_demand_with_movers("Ash", "baker")
  expect crowded(each(fits, too_much), Rules {}) succeeds
}

test "a map that's just within the limit can be played up to it" {
  var region = crowded(Settlement { name: "Ash", size: 1, demand: 1_431_655_765 })
  region.play_round()
  region.add_road(ash_to_elm)
  report = settle(edit region)

  // The road also brings Elm enough of Ash's trade for a baker.
  expect sizes(report) == [3, 2]
  expect report.towns.sum(town => Int(town.shops[0].trade)) == 0xffff_ffff
}

test "the limit is on the demand for each service, and not on a default that none uses" {
  ash = Settlement { name: "Ash", size: 1, demand: 0xffff_ffff }
  expect crowded(Settlement { ..ash, demand_by_service: Map.of_pairs([("baker", 1)]) }) succeeds

  demand_by_service: Map<Text, Amount> = Map.of_pairs([("baker", 1_431_655_766)])
  hungry = Settlement { ..ash, demand: 0, demand_by_service }
  expect crowded(hungry) fails :too_much_demand_with_movers("Ash", "baker")
}

test "the limit counts a settlement's own movers once, and is on the rounded demand" {
  // These would grow by 2/11 and 2/12, to 2^32 - 1 and 3/11, and to 2^32 - 1 and a half.
  expect crowded(Settlement { name: "Ash", size: 11, demand: 3_634_203_096 }) succeeds

  too_much = Settlement { name: "Ash", size: 12, demand: 3_681_400_539 }
  expect crowded(too_much) fails :too_much_demand_with_movers("Ash", "baker")
}

test "a demand that would pass 2^63 is refused too" {
  ash = Settlement { name: "Ash", size: 1, demand: 0xffff_ffff }
  elm = Settlement { name: "Elm", size: 0xffff_ffff, demand: 0 }
  rules = Rules { mover_percent: 99 }
  expect Region.new([ash, elm], [], [baker], rules) fails :too_much_demand_with_movers(
    "Ash",
    "baker",
  )
}

// With every mover on the map, Inn or Mill would have 500,001 people.
fn city_and_inn(smith_units: Amount, others: [Settlement]) -> Region {
  demand_by_service: Map<Text, Amount> = Map.of_pairs([("smith", smith_units)])
  inn = Settlement { name: "Inn", size: 1, demand: 0, demand_by_service, largest_size: 1 }
  services = ["baker", "smith"].map(name => Service { name, threshold: 200 })
  Region.new([place("City", 1_000_000), inn] + others, [], services, half_move)
}

test "the movers' limit names the first settlement that passes it, and its first such service" {
  mill = Settlement { name: "Mill", size: 1, demand: 9_000 }
  expect refusal_of(() => city_and_inn(8_590, [mill]))
    == "movers could take Inn's demand for smith past 2^32 - 1"
  expect refusal_of(() => city_and_inn(8_589, [mill]))
    == "movers could take Mill's demand for baker past 2^32 - 1"
  expect city_and_inn(8_589, []) succeeds

  // A program can read both names without the text.
  expect city_and_inn(8_590, [mill]) fails :too_much_demand_with_movers("Inn", "smith")
}

test "the limits on demand ignore largest sizes" {
  ash = Settlement { name: "Ash", size: 1, demand: 1_431_655_766, largest_size: 1 }
  elm = Settlement { name: "Elm", size: 4, demand: 0, largest_size: each(none, some(4)) }
  expect Region.new([ash, elm], [], [baker], half_move) fails :too_much_demand_with_movers(
    "Ash",
    "baker",
  )

  // This is the limit of 2^56, which applies with movers too.
  hungry = Settlement { ..ash, demand: 0xffff_ffff }
  rules = Rules { people_per_100_trade: 0xffff_ffff, mover_percent: each(none, some(0)) }
  expect Region.new([hungry], [], [baker], rules) fails :too_much_demand
}

fn refusal_of_hungry_map(people_per_100_trade: Amount, largest_size: PositiveAmount?) -> Text? {
  settlements = [
    Settlement { name: "Ash", size: 2, demand: 0xffff_ffff, largest_size },
    Settlement { name: "Elm", size: 400, demand: 0 },
  ]
  rules = Rules { ..half_move, people_per_100_trade }
  refusal_of(() => Region.new(settlements, [], [Service { ..baker, threshold: 200 }], rules))
}

test "a map is refused first for a largest size, then for 2^56, and then for the movers' limit" {
  expect refusal_of_hungry_map(each(20, 0xffff_ffff), 1) == "Ash starts above its largest size"
  expect refusal_of_hungry_map(0xffff_ffff, none)
    == "this much demand could take a center's trade or size past 2^56"
  expect refusal_of_hungry_map(20, none) == "movers could take Ash's demand for baker past 2^32 - 1"
}

test "both limits on demand come before a road to nowhere" {
  ash = Settlement { name: "Ash", size: 1, demand: 0xffff_ffff }
  settlements = [ash, place("Elm", 4)]
  roads = [Road { from: "Ash", to: "Yew", cost: 3 }]
  fertile = Rules { people_per_100_trade: 0xffff_ffff }
  expect Region.new(settlements, roads, [baker], fertile) fails :too_much_demand
  expect Region.new(settlements, roads, [baker], half_move) fails :too_much_demand_with_movers(_, _)
}

// The rest compares the refusals of drawn maps with a plain version of the limits.
const service_names = ["smith", "baker"]

data Place { size: PositiveAmount, demand: [Amount; 2], largest_size: PositiveAmount? }

// The names run backward, so the first that's given isn't the first in any other order.
fn name_of(at: Int) -> Text { "P{9 - at}" }

fn region_of(places: [Place], rules: Rules) -> Region {
  settlements = List.filled_by(places.size, at => {
    Place { size, demand, largest_size } = places[at]
    var settlement = Settlement { name: name_of(at), size, demand: demand[0], largest_size }
    settlement.demand_by_service[service_names[1]] = demand[1]
    settlement
  })

  services = service_names.map(name => Service { name, threshold: 1 })
  Region.new(settlements, [], services, rules)
}

fn plain_refusal(places: [Place], rules: Rules) -> Text? {
  for at, place in places {
    if place.largest_size is some(largest) and place.size > largest {
      return "{name_of(at)} starts above its largest size"
    }
  }

  trade = i128(places.sum(place => place.demand[0] + place.demand[1]))
  if places.any(place => place.size + trade * rules.people_per_100_trade / 100 > 1 << 56) {
    return "this much demand could take a center's trade or size past 2^56"
  }

  movers = places.map(place => place.size * (rules.mover_percent else 0) / 100)
  for at, place in places {
    crowd = i128(place.size - movers[at] + movers.sum())
    for service, units in place.demand {
      // A half rounds up, so the limit is 2^32 less a half.
      if 2 * crowd * units >= i128((1 << 33) - 1) * place.size {
        return "movers could take {name_of(at)}'s demand for {service_names[service]} past 2^32 - 1"
      }
    }
  }

  none
}

test "a refusal names the limit that's passed, and the first place that passes it" (
  drawn: [Place; 4],
  mover_percent: MoverPercent?,
  people_per_100_trade: Amount,
) {
  // Most drawn maps start above a largest size, which hides their other faults.
  places = each(copy drawn[..], drawn.map(place => Place { ..place, largest_size: none }))
  rules = Rules { mover_percent, people_per_100_trade: each(20, people_per_100_trade) }
  expect refusal_of(() => region_of(places, rules)) == plain_refusal(places, rules)
}
