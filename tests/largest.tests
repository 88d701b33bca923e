// Follows small maps whose settlements have largest sizes, as a user would see them.

import markettowns { PositiveAmount, Region, Road, Rules, Service, Settlement }

// The README's first example, which has no movers.
fn first_map(ash_at_most: PositiveAmount?) -> Region {
  settlements = [
    Settlement { name: "Ash", size: 800, demand: 500, largest_size: ash_at_most },
    Settlement { name: "Elm", size: 300, demand: 300 },
    Settlement { name: "Oak", size: 400, demand: 400 },
  ]
  services = [
    Service { name: "baker", threshold: 200, range: 3 },
    Service { name: "bookbinder", threshold: 1_000, range: 10 },
  ]

  Region.new(settlements, [Road { from: "Ash", to: "Elm", cost: 3 }], services)
}

test "a settlement may start at its largest size, but not above it" {
  expect first_map(each(800, 0xffff_ffff)) succeeds
  expect first_map(each(1, 799)) fails :starts_above_largest_size("Ash")
}

test "the refusal names the first settlement that's too large" {
  settlements = [("Ash", 5), ("Oak", 6), ("Elm", 9)].map(((name, size)) => {
    Settlement { name, size, demand: 0, largest_size: 5 }
  })

  rules = each(Rules {}, Rules { mover_percent: 50 })
  expect Region.new(settlements, [], [], rules) fails :starts_above_largest_size("Oak")
}

test "the limits on demand ignore largest sizes" {
  ash = Settlement { name: "Ash", size: 1, demand: 1_431_655_766, largest_size: 1 }
  elm = Settlement { name: "Elm", size: 4, demand: 0, largest_size: each(none, some(4)) }
  services = [Service { name: "baker", threshold: 600 }]
  expect Region.new([ash, elm], [], services, Rules { mover_percent: 50 }) fails :too_much_demand

  // This is the limit of 2^56, which applies with movers too.
  hungry = Settlement { ..ash, demand: 0xffff_ffff }
  rules = Rules { people_per_100_trade: 0xffff_ffff, mover_percent: each(none, some(0)) }
  expect Region.new([hungry], [], services, rules) fails :too_much_demand
}
