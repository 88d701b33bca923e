// Sets the future with a new road beside the future without it.

part printing/comparison

import unicode
import ./report { Report, Town }

pub data Comparison {
  without_road: Report,
  with_road: Report,

  // The settlements whose size, rank, services, unserved demand, market town or catchment differ,
  // from the greatest gain in size to the greatest loss.
  shifts: List<Shift>,
}

// The sum of the shifts' gains in size. It's 0 without movers, since nobody moves to make a gain.
pub fn Comparison.people_moved(self) -> Int {
  if not @with_road.has_movers { return 0 }
  @shifts.sum(shift => max(shift.size_change(), 0))
}

// One settlement in both futures.
pub data Shift { name: Text, without_road: Town, with_road: Town }

pub fn Shift.size_change(self) -> Int { @with_road.size - @without_road.size }

pub fn Shift.services_gained(self) -> List<Text> {
  only_in(@with_road.services(), @without_road.services())
}

pub fn Shift.services_lost(self) -> List<Text> {
  only_in(@without_road.services(), @with_road.services())
}

pub fn Shift.catchment_gained(self) -> List<Text> {
  only_in(@with_road.catchment, @without_road.catchment)
}

pub fn Shift.catchment_lost(self) -> List<Text> {
  only_in(@without_road.catchment, @with_road.catchment)
}

fn only_in(names: [Text], others: [Text]) -> List<Text> {
  excluded = Set.of(others)
  names.filter(name => not excluded.has(name))
}

// Both reports have to be of the same settlements.
pub fn compare(take without_road: Report, take with_road: Report) -> Comparison {
  var positions = Map<Text, Size>()
  for at, town in without_road.towns { positions[town.name] = at }

  var shifts = List<Shift>()
  for town in with_road.towns {
    at = positions.get(town.name) else panic("a road adds no settlements")
    if differ(without_road.towns[at], town) {
      shifts.push(Shift { name: town.name, without_road: without_road.towns[at], with_road: town })
    }
  }

  shifts.sort_by_int(shift => -shift.size_change())
  Comparison { without_road, with_road, shifts }
}

fn differ(a: Town, b: Town) -> Bool {
  a.size != b.size
    or a.rank != b.rank
    or a.services() != b.services()
    or a.unserved != b.unserved
    or a.market_town != b.market_town
    or a.catchment != b.catchment
}
