// Describes the latest round by name: sizes, ranks and catchment areas.

import unicode
import ./growth { Tier }
import ./land { Land }
import ./market { Market }

pub data Report {
  round: Size,
  is_settled: Bool,

  // Every settlement, largest first. Those of one size are in the order that they were given.
  towns: List<Town>,
}

pub data Town {
  name: Text,
  size: Size,

  // One more than the number of larger settlements, so those of one size share a rank.
  rank: Size,
  tier: Tier,
  shops: List<Shop>,

  // Its own demand that had no shop within reach.
  unserved: List<Shortage>,

  // The larger settlement that gets the most of its visits, if it visits any.
  market_town: Text?,

  // The settlements whose market town this is.
  catchment: List<Text>,
}

pub data Shop {
  service: Text,
  trade: Size,

  // The rounds in a row, up to the latest, in which its trade was below the threshold.
  short_rounds: Size,

  // Where its trade came from, which may include its own settlement.
  catchment: List<Custom>,
}

pub data Custom { from: Text, units: Size }
pub data Shortage { service: Text, units: Size }

pub fn Report.town(self, name: Str) -> read Town? { @towns.first_where(town => town.name == name) }

// The units of demand, of every service, that had no shop within reach.
pub fn Report.unserved(self) -> Int { @towns.sum(town => town.unserved_units()) }

pub fn Town.unserved_units(self) -> Int { @unserved.sum(shortage => Int(shortage.units)) }

pub fn Town.services(self) -> List<Text> { @shops.map(shop => shop.service) }

pub fn Town.shop(self, service: Str) -> read Shop? {
  @shops.first_where(shop => shop.service == service)
}

Report is Shown {
  fn text(self) -> Text {
    var rows: List<List<Text>> = [
      ["Rank", "Name", "Tier", "Size", "Unserved", "Services", "Catchment"],
    ]
    for town in @towns {
      rows.push([
        "{town.rank}",
        town.name,
        town.tier.name,
        "{town.size}",
        "{town.unserved_units()}",
        town.services().join(", "),
        town.catchment.join(", "),
      ])
    }

    columns = unicode.format_table(rows, [:right, :left, :left, :right, :right])
    "After {@progress()}\n{columns.trim_end()}"
  }
}

// Such as "14 rounds (settled)".
pub fn Report.progress(self) -> Text {
  "{@round.with_noun("round", "rounds")} ({if @is_settled { "settled" } else { "still changing" }})"
}

// Every settlement, in the order of `largest_first`.
pub fn describe_towns(
  land: Land,
  sizes: [Size],
  markets: [Market],
  largest_first: [Size],
) -> List<Town> {
  var towns = List.filled_by(sizes.size, center => Town {
    name: land.settlements[center].name,
    size: sizes[center],
    rank: largest_first.partition_point(other => sizes[other] > sizes[center]) + 1,
    tier: growth.tier(sizes[center], land.rules),
    shops: [],
    unserved: [],
    market_town: none,
    catchment: [],
  })

  for market in markets { add_service(edit towns, market) }

  for origin in 0..towns.size {
    center = market_town_of(origin, sizes, markets) else continue
    towns[origin].market_town = land.settlements[center].name
    towns[center].catchment.push(land.settlements[origin].name)
  }

  largest_first.map(center => towns[center])
}

fn add_service(edit towns: [Town], market: Market) {
  service = market.service.name
  var catchments = List.filled(towns.size, List<Custom>())
  for origin, spending in market.spending {
    if spending.unserved > 0 {
      towns[origin].unserved.push(Shortage { service, units: spending.unserved })
    }

    for visit in spending.visits {
      catchments[visit.center].push(Custom { from: towns[origin].name, units: visit.units })
    }
  }

  for center, catchment in take catchments {
    if not market.is_open[center] { continue }
    trade = market.trade[center]
    towns[center].shops.push(Shop {
      service,
      trade,
      short_rounds: market.short_rounds[center],
      catchment,
    })
  }
}

// A tie goes to the larger center, and then to the one that was given first.
fn market_town_of(origin: Size, sizes: [Size], markets: [Market]) -> Size? {
  var units_by_center = Map<Size, Int>()
  for market in markets {
    for visit in market.spending[origin].visits {
      if sizes[visit.center] > sizes[origin] {
        units_by_center.get_or_insert(visit.center, 0) += visit.units
      }
    }
  }

  entries = units_by_center.entry_list()
  entries.max_by(entry => (entry.value, sizes[entry.key], -entry.key))?.key
}
