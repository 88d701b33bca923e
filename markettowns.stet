// Grows a hierarchy of villages, towns and cities, as customers favor larger centers and each
// service opens only where enough trade gathers.

pub module

part model/proofs/markettowns, model/terms/markettowns

import ./model/checks { are_distinct }
import ./model/comparison
import ./model/growth
import ./model/inputs
import ./model/land { Land }
import ./model/market { Market, total_trade }
import ./model/moving
import ./model/news { are_about_different_shops, events_in, is_true_of, tells_changes }
import ./model/pull
import ./model/report
import ./model/towns {
  accounts_agree, describe_towns, describes, has_market_town, have_catchments, is_largest_first,
  units_accounted,
}
import ./model/travel { covers }

pub type Percent = inputs.Percent
pub type MoverPercent = inputs.MoverPercent

pub type Exponent = inputs.Exponent

pub type Settlement = inputs.Settlement
pub type Road = inputs.Road
pub type Service = inputs.Service
pub type Rules = inputs.Rules
pub type Problem = inputs.Problem
pub type Amount = inputs.Amount
pub type PositiveAmount = inputs.PositiveAmount

pub type Report = report.Report
pub type Town = report.Town
pub type Tier = report.Tier
pub type Shop = report.Shop
pub type Custom = report.Custom
pub type Shortage = report.Shortage
pub type Demand = report.Demand
pub type Comparison = comparison.Comparison
pub type Shift = comparison.Shift
pub type Event = news.Event
pub type Change = news.Change

// A map and its state. The same inputs always give the same history.
pub type Region {
  land: Land,
  sizes: List<Size>,
  markets: List<Market>,

  // The people who moved in the latest round.
  people_moved: Size = 0,

  // The number of rounds that have been played.
  pub readonly round: Size = 0,

  // Whether further rounds would change nothing.
  pub readonly is_settled: Bool = false,
}
  claim @sizes.size == @land.settlements.size
  // A settlement never has fewer than those who stay for good, which without movers is everyone.
  claim @land.keeps_stayers(@sizes)
  // No settlement is ever larger than its largest size.
  claim @land.can_hold(@sizes)
  // With movers, nobody is made or lost, or leaves a district. Without them, nobody moves.
  claim if @land.rules.has_movers() { @land.has_its_people(@sizes) } else { @people_moved == 0 }
  // Each service is played with the demand that each settlement has for it, at its present size.
  claim every market in @markets { has_present_demand(market, @land, @sizes) }
  // The trips that were found go as far as every service's range.
  claim every market in @markets { covers(@land.travel.range, market.service.range) }
  claim are_distinct(@markets.map(market => market.service.name))
  // No call changes the settlements, services or rules that the user gave.
  claim every pub method {
    @has_inputs((old @land).settlements, (old self).services(), (old @land).rules)
  }

// Every settlement starts at its own size, with no services.
pub fn Region.new(
  settlements: [Settlement],
  roads: [Road],
  services: [Service],
  rules: Rules = Rules {},
) -> Region fails Problem {
  claim if succeeds {
    result.has_inputs(settlements, services, rules) and result.land.roads == roads
  }

  claim if succeeds {
    result.round == 0 and every at, size in result.sizes { size == settlements[at].size }
  }

  claim if succeeds {
    every market in result.markets {
      not market.is_open.has(true) and market.short_rounds.all(rounds => rounds == 0)
    }
  }

  land = Land.new(settlements, roads, services, rules)
  markets = services.map(service => {
    Market.new(service, settlements.map(settlement => settlement.demand_for(service.name)))
  })

  Region { land, sizes: settlements.map(settlement => Size(settlement.size)), markets }
}

// Plays one round. Centers grow or shrink on the last round's trade, or people move to it. Then
// services close and open, and then customers make their visits.
pub fn Region.play_round(edit self) -> ignorable List<Event> {
  claim @round == old @round + 1 and identical(@land, old @land)

  // Without movers, a center only grows or shrinks toward the size that its last round's trade
  // supports, or its largest size if that's smaller.
  claim if not @land.rules.has_movers() { (old self).may_grow_to(@sizes) }

  // With them, a settlement only gains people after a round in which it had trade. Those who
  // moved are all that the settlements lost.
  claim if @land.rules.has_movers() { (old self).may_move_to(@sizes) }
  claim if @land.rules.has_movers() {
    @people_moved == range_list(0, @sizes.size).sum(at => {
      max(((old @sizes).get(at) else 0) - (@sizes.get(at) else 0), 0)
    })
  }

  // Every service plays one round by the rules, at the centers' new sizes.
  claim @markets.size == old @markets.size
  claim every at, market in @markets {
    market.follows(
      (old @markets)[at],
      @land.travel,
      @sizes.map(size => pull.attraction(size, @land.rules)),
    )
  }

  claim every market in @markets { is_served_by_road(market, @land) }

  // Each event happened, and each opening or closing has one event.
  claim every event in result {
    event.round == @round and any at, market in @markets {
      is_true_of(event, market, (old @markets)[at], @land.settlements)
    }
  }

  claim every at, market in @markets {
    tells_changes(result, market, (old @markets)[at], @land.settlements)
  }

  claim are_about_different_shops(result)

  sizes = @next_sizes()
  if @land.rules.has_movers() { @people_moved = moving.people_moved(@sizes, sizes) }
  @sizes = sizes
  @round += 1

  attraction = @sizes.map(size => pull.attraction(size, @land.rules))
  largest_first = order_by_size(@sizes)

  var events = List<Event>()
  for at, edit market in @markets {
    invariant every event in events {
      event.round == @round and any done in 0..at {
        is_true_of(event, @markets[done], (old @markets)[done], @land.settlements)
      }
    }

    demand = @land.demand_at(@sizes, market.service.name)
    turnover = market.play_round(demand, @land.travel, attraction, largest_first)
    latest = events_in(turnover, @round, market.service, @land.settlements)
    proof news.events_are_true(latest, market, (old @markets)[at], @land, attraction, @round)

    // The earlier events are of other services, so no shop is told of twice.
    prove every event in events { event.service != market.service.name }
    events.append(latest)
  }

  prove every at, market in @markets { is_served_by_road(market, @land) } by {
    served_by_road(market, (old @markets)[at], @land, @sizes, attraction)
  }

  is_any_short = @markets.any(market => market.short_rounds.any(rounds => rounds > 0))
  @is_settled = events.is_empty() and not is_any_short and @next_sizes() == @sizes
  events
}

// Plays until the region is settled, or for `max_rounds` if that comes first. Some maps never
// settle, so `is_settled` says which it was.
pub fn Region.run(edit self, max_rounds: Size) -> ignorable List<Event> {
  // It returns the events of every round that it played, and only stops early if it has settled.
  claim result == Region.play_round.calls.flat_map(call => call.result else [])
  claim @round == old @round + Region.play_round.calls.size
  claim @round == old @round + max_rounds or (@is_settled and @round < old @round + max_rounds)
  claim identical(@land, old @land)

  var events = List<Event>()
  for _ in 0..max_rounds {
    if @is_settled { break }
    events.append(@play_round())
  }

  events
}

// The sizes, ranks and catchment areas of the latest round.
pub fn Region.report(self) -> Report {
  claim result.round == @round and result.is_settled == @is_settled
  claim result.has_movers == @land.rules.has_movers() and result.people_moved == @people_moved

  // Every settlement is there once, largest first, with its own figures.
  claim result.towns.size == @sizes.size
  claim every center in 0..@sizes.size {
    any town in result.towns {
      describes(town, center, @land, @sizes, @markets)
        and has_market_town(town, center, @land, @sizes, @markets)
    }
  }

  claim have_catchments(result.towns)

  claim result.towns.sorted((a, b) => a.size > b.size)

  // Every unit of the round's demand is in one shop's catchment, or is shown as unserved.
  claim every service in @services() {
    every at, settlement in @land.settlements {
      units_accounted(result.towns, settlement.name, service.name)
        == settlement.wants(@sizes[at], service.name, @land.rules)
    }
  }

  largest_first = order_by_size(@sizes)
  towns = describe_towns(@land, @sizes, @markets, largest_first)
  prove every at, market in @markets {
    every origin, settlement in @land.settlements {
      units_accounted(towns, settlement.name, market.service.name) == market.demand[origin]
    }
  } by {
    accounts_agree(towns, @land, @sizes, @markets, largest_first, at, origin)
  }

  Report {
    round: @round,
    is_settled: @is_settled,
    towns,
    has_movers: @land.rules.has_movers(),
    people_moved: @people_moved,
  }
}

// Builds a road, which customers use from the next round on.
pub fn Region.add_road(edit self, road: Road) fails Problem {
  claim if fails { identical(self, old self) } else { @land.roads == old @land.roads + [road] }
  claim identical(@markets, old @markets) and @sizes == old @sizes and @round == old @round

  // Any road between two of the settlements is built, and the next `run` plays on with it.
  claim succeeds
    == [road.from, road.to].all(name => @land.settlements.any(each => each.name == name))
  claim if succeeds { not @is_settled }

  @land.add_road(road)
  @is_settled = false
}

// Shows how a road would shift the balance, without building it. Two copies of the region each
// `run` from here, one with the road, so what would have happened anyway isn't put down to it.
pub fn Region.try_road(self, road: Road, max_rounds: Size) -> Comparison fails Problem {
  var with_road = copy self, without_road = copy self
  with_road.add_road(road)
  with_road.run(max_rounds)
  without_road.run(max_rounds)
  comparison.compare(without_road.report(), with_road.report())
}

fn order_by_size(sizes: [Size]) -> List<Size> {
  claim is_largest_first(result, sizes)

  var centers = List.filled_by(sizes.size, center => Size(center))
  centers.sort_by_int(center => -sizes[center])
  centers
}

fn Region.next_sizes(self) -> List<Size> {
  claim @land.keeps_stayers(result) and @land.can_hold(result)
  claim if @land.rules.has_movers() { @may_move_to(result) and @land.has_its_people(result) }
  claim if not @land.rules.has_movers() { @may_grow_to(result) }

  trade = List.filled_by(@sizes.size, center => total_trade(@markets, center))
  if @land.rules.has_movers() {
    moving.next_sizes(@land, @sizes, trade)
  } else {
    growth.next_sizes(@land.settlements, @land.rules, @sizes, trade)
  }
}
