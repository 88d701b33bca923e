// The small maps that several files of tests share.

import markettowns { PositiveAmount, Region, Road, Rules, Service, Settlement }

// The README's example, which has no movers.
pub fn first_map(ash_at_most: PositiveAmount? = none) -> Region {
  settlements = [
    Settlement { name: "Ash", size: 800, demand: 500, largest_size: ash_at_most },
    Settlement { name: "Elm", size: 300, demand: 300 },
    Settlement { name: "Oak", size: 400, demand: 400 },
  ]
  services = [
    Service { name: "baker", threshold: 200, range: 3 },
    Service { name: "bookbinder", threshold: 1_000, range: 10 },
  ]

  Region.new(settlements, [Road { from: "Ash", to: "Elm", cost: 3 }], services)
}

// Three settlements on one road, of which the middle one starts a little larger.
pub fn valley(rules: Rules = Rules {}) -> Region {
  settlements = [
    Settlement { name: "Ash", size: 100, demand: 100 },
    Settlement { name: "Elm", size: 120, demand: 100 },
    Settlement { name: "Oak", size: 100, demand: 100 },
  ]
  roads = [Road { from: "Ash", to: "Elm", cost: 2 }, Road { from: "Elm", to: "Oak", cost: 2 }]
  services = [
    Service { name: "baker", threshold: 80, range: 1 },
    Service { name: "bookbinder", threshold: 250 },
  ]

  Region.new(settlements, roads, services, rules)
}

pub const half_move = Rules { mover_percent: 50 }
pub const baker = Service { name: "baker", threshold: 600 }

pub fn place(name: Str, size: Int) -> Settlement { Settlement { name, size, demand: size } }

pub const ash_to_elm = Road { from: "Ash", to: "Elm", cost: 3 }

// A town and a village, whose people are free to move unless the rules say otherwise.
pub fn pair(services: [Service], rules: Rules = half_move) -> Region {
  Region.new([place("Ash", 800), place("Elm", 200)], [ash_to_elm], services, rules)
}

// Oak has no road, and the baker's range is too short for any that it might get.
pub fn pair_and_oak() -> Region {
  settlements = [place("Ash", 800), place("Elm", 200), place("Oak", 300)]
  Region.new(settlements, [ash_to_elm], [Service { ..baker, range: 5 }], half_move)
}

pub const elm_to_oak = Road { from: "Elm", to: "Oak", cost: 40 }

// Ash and Oak each have just enough trade for a smith, while no road joins them.
pub fn two_banks() -> Region {
  settlements = [
    Settlement { name: "Ash", size: 900, demand: 100 },
    Settlement { name: "Oak", size: 100, demand: 100 },
    Settlement { name: "Yew", size: 50, demand: 10 },
  ]
  services = [Service { name: "smith", threshold: 100 }, Service { name: "mint", threshold: 200 }]
  Region.new(settlements, [], services, Rules { people_per_100_trade: 25 })
}

pub const bridge = Road { from: "Oak", to: "Ash", cost: 1 }
