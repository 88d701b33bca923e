// The map: its settlements and roads, and the districts and trips that those make.

part proofs/land, terms/land

import ./checks { Numbered, are_distinct, are_links, are_numbers, check_map, link_for }
import ./districts { are_districts, is_cut_off }
import ./inputs { Amount, Problem, Road, Rules, Service, Settlement }
import ./pull
import ./routes { Link, Route, is_in_range }
import ./travel { Travel, covers }

// A settlement's number is its position in `settlements`.
pub type Land {
  pub readonly settlements: List<Settlement>,
  pub readonly rules: Rules,
  pub readonly roads: ProofOnly<List<Road>>,
  numbers: Map<Text, Size>,
  links: List<Link>,
  range: Size?,
  pub readonly districts: List<List<Size>>,

  // This is by far the largest part, so copies of a Land share it.
  pub readonly travel: Frozen<Travel>,
}
  claim are_numbers(@numbers, @settlements)
  // The trips are those of the roads that the user gave, and of the user's rules.
  claim are_links(@links, @roads, @settlements)
  claim @travel.links == @links and @travel.range == @range
  claim @travel.trips.size == @settlements.size
  claim has_eases(@travel, @rules)
  claim are_districts(@districts, @settlements.size, @links)

pub fn Land.new(settlements: [Settlement], roads: [Road], services: [Service], rules: Rules) -> Land
    fails Problem {
  claim if succeeds {
    identical(result.settlements, settlements) and identical(result.rules, rules)
  }

  claim if succeeds { result.roads == roads }
  claim if succeeds {
    every settlement in settlements { settlement.can_hold(settlement.size) }
  }

  claim if succeeds { are_distinct(services.map(service => service.name)) }
  claim if succeeds {
    every service in services { covers(result.travel.range, service.range) }
  }

  Numbered { numbers, links } = take check_map(settlements, roads, services, rules)
  range = longest_range(services)
  travel = find_trips(settlements.size, links, range, rules)
  Land {
    settlements,
    rules,
    roads: proof_only(roads),
    numbers,
    links,
    range,
    districts: districts.find(settlements.size, links),
    travel,
  }
}

pub fn Land.add_road(edit self, road: Road) fails Problem {
  claim identical(@settlements, old @settlements) and identical(@rules, old @rules)
  claim @travel.range == old @travel.range
  claim (old @travel.links).is_prefix_of(@travel.links)
  claim if fails { identical(self, old self) } else { @roads == old @roads + [road] }

  // A road is refused only if it names a settlement that isn't there.
  claim succeeds == [road.from, road.to].all(name => @settlements.any(each => each.name == name))

  @links.push(link_for(road, @numbers))
  @roads = proof_only(@roads + [road])
  @districts = districts.find(@settlements.size, @links)
  @travel = find_trips(@settlements.size, @links, @range, @rules)
}

// Each settlement's demand for a service, at these sizes.
pub fn Land.demand_at(self, sizes: [Size], service: Str) -> List<Amount> {
  claim result.size == @settlements.size
  claim every at, units in result { units == @settlements[at].wants(sizes[at], service, @rules) }

  List.filled_by(@settlements.size, at => {
    @settlements[at].demand_at(sizes[at], service, @rules)
      else panic("check_map found that this demand fits, even with every mover living there")
  })
}

fn find_trips(count: Size, links: [Link], range: Size?, rules: Rules) -> Frozen<Travel> {
  Frozen.of(Travel.new(count, links, range, cost => pull.ease(cost, rules)))
}

// It's none if some service has no range.
fn longest_range(services: [Service]) -> Size? {
  claim every service in services { covers(result, service.range) }

  var longest: Size = 0
  for service in services { longest = max(longest, try service.range) }
  longest
}
