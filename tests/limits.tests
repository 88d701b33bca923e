// Compares the refusals of drawn maps with a plain version of the limits.

import markettowns { Amount, MoverPercent, PositiveAmount, Region, Rules, Service, Settlement }

const service_names = ["smith", "baker"]

data Place { size: PositiveAmount, demand: [Amount; 2], largest_size: PositiveAmount? }

// The names run backward, so the first that's given isn't the first in any other order.
fn name_of(at: Int) -> Text { "P{9 - at}" }

fn refusal(places: [Place], rules: Rules) -> Text? {
  settlements = List.filled_by(places.size, at => {
    Place { size, demand, largest_size } = places[at]
    var settlement = Settlement { name: name_of(at), size, demand: demand[0], largest_size }
    settlement.demand_by_service[service_names[1]] = demand[1]
    settlement
  })

  services = service_names.map(name => Service { name, threshold: 1 })
  _ = Region.new(settlements, [], services, rules) catch problem { return "{problem}" }
  none
}

fn plain_refusal(places: [Place], rules: Rules) -> Text? {
  for at, place in places {
    if place.largest_size is some(largest) and place.size > largest {
      return "{name_of(at)} starts above its largest size"
    }
  }

  trade = i128(places.sum(place => place.demand[0] + place.demand[1]))
  if places.any(place => place.size + trade * rules.people_per_100_trade / 100 > 1 << 56) {
    return "this much demand could take a center's trade or size past 2^56"
  }

  movers = places.map(place => place.size * (rules.mover_percent else 0) / 100)
  for at, place in places {
    crowd = i128(place.size - movers[at] + movers.sum())
    for service, units in place.demand {
      // A half rounds up, so the limit is 2^32 less a half.
      if 2 * crowd * units >= i128((1 << 33) - 1) * place.size {
        return "movers could take {name_of(at)}'s demand for {service_names[service]} past 2^32 - 1"
      }
    }
  }

  none
}

test "a refusal names the limit that's passed, and the first place that passes it" (
  drawn: [Place; 4],
  mover_percent: MoverPercent?,
  people_per_100_trade: Amount,
) {
  // Most drawn maps start above a largest size, which hides their other faults.
  places = each(copy drawn[..], drawn.map(place => Place { ..place, largest_size: none }))
  rules = Rules { mover_percent, people_per_100_trade: each(20, people_per_100_trade) }
  expect refusal(places, rules) == plain_refusal(places, rules)
}
