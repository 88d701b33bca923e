// Compares the package with a slow, plain version of its rules on small maps, round by round. The
// plain version keeps no index, and calls none of the package's code.

import markettowns {
  Amount, MoverPercent, Percent, PositiveAmount, Region, Report, Road, Rules, Service, Settlement,
  Shift, Shop, Town,
}
import math

const count = 5
const no_way = 1_000_000

type Place = Int where 0 <= it < 5
type Cost = Int where 0 <= it <= 6
type Few = Int where 1 <= it <= 3
type People = Int where 1 <= it <= 60
type Units = Int where 0 <= it <= 60
type Threshold = Int where 0 <= it <= 120

// An exponent from 0 to 10, in steps of a quarter.
type Quarters = Int where 0 <= it <= 40

data Way { from: Place, to: Place, cost: Cost }
data Trade { threshold: Threshold, range: Cost?, patience: Few, demand: [Units; 5] }

data World {
  sizes: [People; 5],
  ways: [Way; 4],
  trades: [Trade; 2],
  size_quarters: Quarters,
  distance_quarters: Quarters,
  local_cost: Few,
  people_per_100_trade: u8,
  growth_percent: Percent,
  mover_percent: MoverPercent? = none,

  // How far each settlement's largest size is above its starting size.
  headroom: [Units?; 5] = [none; 5],
}

fn World.largest_size(self, at: Int) -> PositiveAmount? {
  @headroom[at].map(extra => PositiveAmount(@sizes[at] + extra))
}

fn road_for(way: Way) -> Road { Road { from: "{way.from}", to: "{way.to}", cost: way.cost } }

fn World.region(self) -> Region {
  settlements = List.filled_by(count, at => {
    var settlement = Settlement { name: "{at}", size: @sizes[at], demand: @trades[0].demand[at] }
    settlement.demand_by_service["1"] = @trades[1].demand[at]
    settlement.largest_size = @largest_size(at)
    settlement
  })

  services = List.filled_by(2, at => {
    trade = @trades[at]
    range = trade.range.map(cost => Size(cost))
    Service { name: "{at}", threshold: trade.threshold, range, patience: trade.patience }
  })

  rules = Rules {
    size_exponent: F64(@size_quarters) / 4.0,
    distance_exponent: F64(@distance_quarters) / 4.0,
    local_trip_cost: @local_cost,
    people_per_100_trade: Int(@people_per_100_trade),
    growth_percent: @growth_percent,
    town_size: 40,
    city_size: 60,
    mover_percent: @mover_percent,
  }

  Region.new(settlements, @ways.map(way => road_for(way)), services, rules)
}

data Site { is_open: Bool = false, trade: Int = 0, short_rounds: Int = 0 }

data Plain {
  world: World,
  ways: List<Way>,
  sizes: List<Int>,
  sites: List<List<Site>>,
  people_moved: Int = 0,
}

fn Plain.new(world: World) -> Plain {
  sites = List.filled(2, List.filled(count, Site {}))
  Plain { world, ways: copy world.ways[..], sizes: world.sizes.map(size => Int(size)), sites }
}

fn Plain.costs_from(self, origin: Int) -> List<Int> {
  var costs = List.filled_by(count, at => if at == origin { 0 } else { no_way })
  for _ in 0..count {
    for way in @ways {
      costs[way.to] = min(costs[way.to], costs[way.from] + way.cost)
      costs[way.from] = min(costs[way.from], costs[way.to] + way.cost)
    }
  }

  costs
}

fn Plain.district_of(self, origin: Int) -> List<Int> {
  costs = @costs_from(origin)
  List.filled_by(count, at => at).filter(at => costs[at] < no_way)
}

fn Plain.demand(self, service: Int, origin: Int) -> Int {
  given = Int(@world.trades[service].demand[origin])
  if @world.mover_percent is none { return given }

  (scaled, start) = (given * @sizes[origin], Int(@world.sizes[origin]))
  scaled / start + if scaled % start * 2 >= start { 1 } else { 0 }
}

// The units that a settlement spends at each center.
fn Plain.visits(self, service: Int, origin: Int) -> List<Int> {
  trade = @world.trades[service]
  costs = @costs_from(origin)
  pulls = List.filled_by(count, center => {
    is_near =
      costs[center] < no_way and costs[center] <= (trade.range.map(cost => Int(cost)) else no_way)
    if not @sites[service][center].is_open or not is_near { return 0.0 }
    F64(@sizes[center]).pow(F64(@world.size_quarters) / 4.0)
      * F64(@world.local_cost + costs[center]).pow(-F64(@world.distance_quarters) / 4.0)
  })

  strongest = pulls.max() else 0.0
  if strongest == 0.0 { return List.filled(count, 0) }

  demand = @demand(service, origin)
  units_per_pull = F64(demand) / math.exact_sum(pulls)
  tolerance = strongest * units_per_pull / F64(1 << 48)
  var units = List.filled(count, 0)
  for _ in 0..demand {
    // Each unit goes to the center that's furthest below its exact share, or the earliest of those.
    owed = List.filled_by(count, center => pulls[center] * units_per_pull - F64(units[center]))
    most = owed.max() else panic("there are centers")
    units[owed.find_where(each => most - each <= tolerance) else panic("one is owed the most")] += 1
  }

  units
}

fn Plain.trade_at(self, service: Int, center: Int) -> Int {
  List.filled_by(count, origin => @visits(service, origin)[center]).sum()
}

fn Plain.grow(edit self) {
  for center in 0..count {
    trade = @sites[0][center].trade + @sites[1][center].trade
    var goal = @world.sizes[center] + trade * @world.people_per_100_trade / 100
    if @world.largest_size(center) is some(largest) and largest < goal { goal = largest }

    gap = goal - @sizes[center]
    @sizes[center] += gap.sign() * ((gap.abs() * @world.growth_percent + 99) / 100)
  }
}

// Each person goes to the place that's furthest below its exact share, or the earliest of those.
fn share_people(people: Int, weights: [Int]) -> List<Int> {
  var shares = weights.map(_ => 0)
  for _ in 0..people {
    owed = List.filled_by(weights.size, at => people * weights[at] - shares[at] * weights.sum())
    shares[owed.find_min_by(each => -each) else panic("there are places")] += 1
  }

  shares
}

data Claimant { place: Int, movers: Int, room: Int?, trade: Int }

// Takes out the places whose exact shares are over their rooms, and starts again with the rest.
fn dues_of(people: Int, claimants: [Claimant]) -> Map<Int, Int> {
  has_trade = claimants.any(each => each.trade > 0)
  weights = claimants.map(each => if has_trade { each.trade } else { each.movers })

  var given = Map<Int, Int>(), rest = List<Claimant>()
  for at, claimant in claimants {
    if claimant.room is some(room) and (people * weights[at]).ceil_div(weights.sum()) > room {
      given[claimant.place] = room
    } else {
      rest.push(claimant)
    }
  }

  if given.is_empty() {
    for at, due in share_people(people, weights) { given[claimants[at].place] = due }
  } else {
    for place, due in dues_of(people - given.values().sum(), rest) { given[place] = due }
  }

  given
}

fn Plain.move_people(edit self, percent: Int) {
  @people_moved = 0
  for first in 0..count {
    district = @district_of(first)
    trade = district.map(at => @sites[0][at].trade + @sites[1][at].trade)
    if district[0] != first or trade.sum() == 0 { continue }

    movers = district.map(at => @world.sizes[at] * percent / 100 + @sizes[at] - @world.sizes[at])
    claimants = List.filled_by(district.size, at => {
      place = district[at]
      room = @world.largest_size(place).map(largest => largest - (@sizes[place] - movers[at]))
      Claimant { place, movers: movers[at], room, trade: trade[at] }
    })

    due_by_place = dues_of(movers.sum(), claimants)
    dues = district.map(place => due_by_place[place])
    var left = 0
    for at, member in district {
      loss = (max(movers[at] - dues[at], 0) * @world.growth_percent + 99) / 100
      @sizes[member] -= loss
      left += loss
    }

    gains = share_people(left, List.filled_by(district.size, at => max(dues[at] - movers[at], 0)))
    for at, member in district { @sizes[member] += gains[at] }
    @people_moved += left
  }
}

fn Plain.play_round(edit self) -> List<Text> {
  if @world.mover_percent is some(percent) { @move_people(percent) } else { @grow() }

  order = List.filled_by(count, center => center).sorted_by(center => -@sizes[center])
  var events = List<Text>()
  for service, terms in copy @world.trades {
    before = copy @sites[service]
    for center in reverse order {
      if before[center].short_rounds >= terms.patience
          and @trade_at(service, center) < terms.threshold {
        @sites[service][center].is_open = false
        events.push("{center}'s {service} closes")
      }
    }

    for center in order.filter(center => not before[center].is_open) {
      @sites[service][center].is_open = true
      expected = @trade_at(service, center)
      @sites[service][center].is_open = expected >= terms.threshold
      if expected >= terms.threshold {
        events.push("{center}'s {service} opens, expecting {expected}")
      }
    }

    for center in 0..count {
      trade = @trade_at(service, center)
      edit site = @sites[service][center]
      site.trade = trade
      site.short_rounds = if site.is_open and trade < terms.threshold {
        site.short_rounds + 1
      } else {
        0
      }
    }
  }

  events
}

fn Plain.expect_to_match(self, report: Report) {
  for at in 0..count {
    town = report.town("{at}") else panic("every settlement is reported")
    expect town.size == @sizes[at] and town.rank == 1 + @sizes.count(size => size > @sizes[at])
    expect Int(town.tier) == [40, 60].count(size => town.size >= size)

    expect town.moved
      == if @world.mover_percent is none { 0 } else { @sizes[at] - @world.sizes[at] }

    for service in 0..2 {
      expect town.demand_for("{service}") == Amount(@demand(service, at))
      unserved =
        town.unserved.filter(each => each.service == "{service}").sum(each => Int(each.units))
      expect unserved == @demand(service, at) - @visits(service, at).sum()

      site = @sites[service][at]
      expect town.services().has("{service}") == site.is_open
      shop = town.shop("{service}") else continue
      expect shop.trade == site.trade and shop.short_rounds == site.short_rounds

      customers = List.filled_by(count, origin => ("{origin}", @visits(service, origin)[at]))
      expect shop.catchment.map(each => (each.from, Int(each.units)))
        == customers.filter(each => each.1 > 0)
    }
  }
}

test "every round matches the plain version, before and after a new road" (world: World, way: Way) {
  set_time_limit(120s)
  var region = world.region(), plain = Plain.new(world)
  for round in 1..=10 {
    if round == 5 {
      region.add_road(road_for(way))
      plain.ways.push(way)
    }

    expect region.play_round().map(event => "{event}")
      == plain.play_round().map(text => "round {round}: {text}")
    plain.expect_to_match(region.report())
    expect region.report().people_moved == plain.people_moved
  }
}

// A town, without the details of its shops' trade.
fn outline(town: Town) -> Town {
  shops = town.shops.map(shop => Shop { ..shop, trade: 0, short_rounds: 0, catchment: [] })
  Town { ..town, shops }
}

test "trying a road shows both futures of the plain version, and all that differs" (
  world: World,
  way: Way,
  earlier_rounds: Few,
) {
  set_time_limit(120s)
  var region = world.region(), without_road = Plain.new(world)
  for _ in 1..earlier_rounds {
    region.play_round()
    _ = without_road.play_round()
  }

  var with_road = copy without_road
  with_road.ways.push(way)

  // These play on even if they have settled, which should change nothing.
  for _ in 0..6 {
    _ = without_road.play_round()
    _ = with_road.play_round()
  }

  effect = region.try_road(road_for(way), 6)
  without_road.expect_to_match(effect.without_road)
  with_road.expect_to_match(effect.with_road)

  shifts = effect.with_road.towns.map(town => {
    before = effect.without_road.town(town.name) else panic("every settlement is reported")
    Shift { name: town.name, without_road: before, with_road: town }
  })

  expect effect.shifts
    == shifts
      .filter(shift => outline(shift.without_road) != outline(shift.with_road))
      .sorted_by(shift => shift.without_road.size - shift.with_road.size)

  gains = List.filled_by(count, at => max(with_road.sizes[at] - without_road.sizes[at], 0))
  expect effect.people_moved() == if world.mover_percent is none { 0 } else { gains.sum() }
}

// This doesn't use the rule for moving, so it would catch a mistake that both versions share.
test "movers stay in their district, go only to trade, and leave the rest behind" (
  drawn: World,
  mover_percent: MoverPercent,
  way: Way,
) {
  world = World { ..drawn, mover_percent }
  var region = world.region(), plain = Plain.new(world)
  for round in 1..=12 {
    if round == 5 {
      region.add_road(road_for(way))
      plain.ways.push(way)
    }

    before = region.report().towns.sorted_by(town => town.name)
    region.play_round()
    after = region.report().towns.sorted_by(town => town.name)
    for at, town in after {
      district = plain.district_of(at)
      expect district.sum(member => Int(after[member].size))
        == district.sum(member => Int(world.sizes[member]))
      expect town.size <= before[at].size or before[at].shops.any(shop => shop.trade > 0)
      expect town.size * 100 >= world.sizes[at] * (100 - mover_percent)
    }
  }
}

// This doesn't use the rules for growth or moving either.
test "no settlement passes its largest size" (world: World, way: Way) {
  var region = world.region()
  for round in 1..=12 {
    if round == 5 { region.add_road(road_for(way)) }

    region.play_round()
    for at, town in region.report().towns.sorted_by(town => town.name) {
      if world.largest_size(at) is some(largest) { expect town.size <= largest }
    }
  }
}

test "a settled region stays as it is, and every shop in it meets its threshold" (world: World) {
  var region = world.region()
  region.run(60)
  if not region.is_settled { return }

  towns = region.report().towns
  for _ in 0..5 {
    expect region.play_round().is_empty() and region.report().towns == towns
  }

  for service, terms in world.trades {
    expect towns.all(town => if town.shop("{service}") is some(shop) {
      shop.trade >= terms.threshold
    } else {
      true
    })
  }
}

// The units that a settlement brought to a town's shop. It's none if there's no such shop.
fn units_from(origin: Int, town: Town, service: Int) -> Int? {
  shop = try town.shop("{service}")
  shop.catchment.filter(custom => custom.from == "{origin}").sum(custom => Int(custom.units))
}

// This doesn't use the formula for pull, so it would catch a mistake that both versions share.
test "a center that's at least as large and as near loses no visits, but for a tie" (world: World) {
  var region = world.region()
  region.run(each(1, 4))
  towns = region.report().towns.sorted_by(town => town.name)
  for origin in 0..count {
    costs = Plain.new(world).costs_from(origin)
    for service in 0..2 {
      for at, town in towns {
        for other, rival in towns {
          units = units_from(origin, town, service) else continue
          rival_units = units_from(origin, rival, service) else continue
          if town.size < rival.size or costs[at] > costs[other] { continue }

          is_tie = (town.size == rival.size or world.size_quarters == 0)
            and (costs[at] == costs[other] or world.distance_quarters == 0)
          odd_unit = if is_tie and other < at { 1 } else { 0 }
          expect units + odd_unit >= rival_units
        }
      }
    }
  }
}

test "market towns are larger, and catchments list those who look to them" (world: World) {
  var region = world.region()
  region.run(8)
  towns = region.report().towns
  for town in towns {
    followers = towns.filter(other => other.market_town == town.name)
    expect town.catchment == followers.map(other => other.name).sorted()
    expect followers.all(other => other.size < town.size)

    units_at = towns.filter(other => other.size > town.size).map(other => {
      customs =
        other.shops.flat_map(shop => shop.catchment).filter(custom => custom.from == town.name)
      (other.name, customs.sum(custom => Int(custom.units)))
    })

    most = units_at.map(each => each.1).max() else 0
    expect town.market_town
      == units_at.first_where(each => each.1 == most and most > 0).map(each => each.0)
  }
}

test "a map whose odd units go back and forth never settles, and says so" {
  world = World {
    sizes: [1, 52, 59, 51, 1],
    ways: [
      Way { from: 0, to: 2, cost: 4 },
      Way { from: 3, to: 1, cost: 1 },
      Way { from: 0, to: 3, cost: 4 },
      Way { from: 0, to: 0, cost: 0 },
    ],
    trades: [
      Trade { threshold: 0, range: none, patience: 1, demand: [58, 38, 44, 37, 0] },
      Trade { threshold: 0, range: none, patience: 1, demand: [9, 0, 2, 2, 0] },
    ],
    size_quarters: 8,
    distance_quarters: 8,
    local_cost: 3,
    people_per_100_trade: 150,
    growth_percent: 60,
  }

  var region = world.region()
  region.run(100)
  expect region.round == 100 and not region.is_settled

  before = region.report()
  for _ in 0..20 {
    expect region.play_round().is_empty() and not region.is_settled
    for at, town in region.report().towns { expect (town.size - before.towns[at].size).abs() <= 2 }
  }
}
