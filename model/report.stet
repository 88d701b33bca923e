// What a user reads about the latest round: sizes, ranks and catchment areas, all by name.

part printing/report

import unicode
import ./inputs { Amount }

pub data Report {
  round: Size,
  is_settled: Bool,

  // Every settlement, largest first. Those of one size are in the order that they were given.
  towns: List<Town>,

  // Whether the rules have movers, and how many people moved in the latest round.
  has_movers: Bool = false,
  people_moved: Size = 0,
}

pub data Town {
  name: Text,
  size: Size,

  // One more than the number of larger settlements, so those of one size share a rank.
  rank: Size,
  tier: Tier,
  shops: List<Shop>,

  // Its own demand that had no shop within reach.
  unserved: List<Shortage>,

  // The larger settlement that gets the most of its visits, if it visits any.
  market_town: Text?,

  // The settlements whose market town this is.
  catchment: List<Text>,

  // The people that it has gained by moving since the start. A loss is negative.
  moved: Int = 0,

  // What it wanted of each service in the latest round.
  demand: List<Demand> = [],
}

pub type Tier = village | town | city

pub data Shop {
  service: Text,
  trade: Size,

  // The rounds in a row, up to the latest, in which its trade was below the threshold.
  short_rounds: Size,

  // Where its trade came from, which may include its own settlement.
  catchment: List<Custom>,
}

pub data Custom { from: Text, units: Size }
pub data Shortage { service: Text, units: Size }
pub data Demand { service: Text, units: Amount }

pub fn Report.town(self, name: Str) -> read Town? { @towns.first_where(town => town.name == name) }

// The units of demand, of every service, that had no shop within reach.
pub fn Report.unserved(self) -> Int { @towns.sum(town => town.unserved_units()) }

pub fn Town.unserved_units(self) -> Int { @unserved.sum(shortage => Int(shortage.units)) }

pub fn Town.services(self) -> List<Text> { @shops.map(shop => shop.service) }

pub fn Town.shop(self, service: Str) -> read Shop? {
  @shops.first_where(shop => shop.service == service)
}

// It's none if there's no such service.
pub fn Town.demand_for(self, service: Str) -> Amount? {
  @demand.first_where(demand => demand.service == service)?.units
}
