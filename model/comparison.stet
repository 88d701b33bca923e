// Sets the future with a new road beside the future without it.

import unicode
import ./report { Report, Town }

pub data Comparison {
  without_road: Report,
  with_road: Report,

  // The settlements whose size, rank, services, unserved demand, market town or catchment differ,
  // from the greatest gain in size to the greatest loss.
  shifts: List<Shift>,
}

// The sum of the shifts' gains in size. It's 0 without movers, since nobody moves to make a gain.
pub fn Comparison.people_moved(self) -> Int {
  if not @with_road.has_movers { return 0 }
  @shifts.sum(shift => max(shift.size_change(), 0))
}

// One settlement in both futures.
pub data Shift { name: Text, without_road: Town, with_road: Town }

pub fn Shift.size_change(self) -> Int { @with_road.size - @without_road.size }

pub fn Shift.services_gained(self) -> List<Text> {
  only_in(@with_road.services(), @without_road.services())
}

pub fn Shift.services_lost(self) -> List<Text> {
  only_in(@without_road.services(), @with_road.services())
}

pub fn Shift.catchment_gained(self) -> List<Text> {
  only_in(@with_road.catchment, @without_road.catchment)
}

pub fn Shift.catchment_lost(self) -> List<Text> {
  only_in(@without_road.catchment, @with_road.catchment)
}

fn only_in(names: [Text], others: [Text]) -> List<Text> {
  excluded = Set.of(others)
  names.filter(name => not excluded.has(name))
}

// Both reports have to be of the same settlements.
pub fn compare(take without_road: Report, take with_road: Report) -> Comparison {
  var positions = Map<Text, Size>()
  for at, town in without_road.towns { positions[town.name] = at }

  var shifts = List<Shift>()
  for town in with_road.towns {
    at = positions.get(town.name) else panic("a road adds no settlements")
    if differ(without_road.towns[at], town) {
      shifts.push(Shift { name: town.name, without_road: without_road.towns[at], with_road: town })
    }
  }

  shifts.sort_by_int(shift => -shift.size_change())
  Comparison { without_road, with_road, shifts }
}

fn differ(a: Town, b: Town) -> Bool {
  a.size != b.size
    or a.rank != b.rank
    or a.services() != b.services()
    or a.unserved != b.unserved
    or a.market_town != b.market_town
    or a.catchment != b.catchment
}

Comparison is Shown {
  fn text(self) -> Text {
    var heading = """
      Without the road, after {@without_road.progress()}: {@without_road.unserved()} unserved a round
      With the road, after {@with_road.progress()}: {@with_road.unserved()} unserved a round
      """
    if @with_road.has_movers { heading.add("\nPeople moved by the road: {@people_moved()}") }
    if @shifts.is_empty() { return "{heading}\nNo settlement shifts." }

    // A catchment can list thousands of names. It comes last, so that no row is padded to its
    // width.
    var rows: List<List<Text>> = [
      ["Name", "Size", "Rank", "Tier", "Unserved", "Services", "Market town", "Catchment"],
    ]
    for shift in @shifts {
      before = shift.without_road
      after = shift.with_road
      rows.push([
        shift.name,
        from_to("{before.size}", "{after.size}"),
        from_to("{before.rank}", "{after.rank}"),
        from_to(before.tier.name, after.tier.name),
        unserved_change(before, after),
        gains_and_losses(shift.services_gained(), shift.services_lost()),
        market_town_change(before.market_town, after.market_town),
        gains_and_losses(shift.catchment_gained(), shift.catchment_lost()),
      ])
    }

    // The table pads no line's end, but a name may end in a space.
    columns = unicode.format_table(rows, [])
    "{heading}\n{columns.lines().map(line => line.trim_end()).join("\n")}"
  }
}

fn from_to(before: Str, after: Str) -> Text {
  if before == after { before } else { "{before} -> {after}" }
}

// The totals, unless they would hide that one service took the place of another.
fn unserved_change(before: Town, after: Town) -> Text {
  if before.unserved != after.unserved and before.unserved_units() == after.unserved_units() {
    return "{shortages_of(before)} -> {shortages_of(after)}"
  }

  from_to("{before.unserved_units()}", "{after.unserved_units()}")
}

fn shortages_of(town: Town) -> Text {
  town.unserved.map(shortage => "{shortage.service} {shortage.units}").join(", ")
}

fn market_town_change(before: Text?, after: Text?) -> Text {
  if before == after { "" } else { gains_and_losses(as_list(after), as_list(before)) }
}

fn as_list(town: Text?) -> List<Text> {
  if town is some(name) { [name] } else { [] }
}

fn gains_and_losses(gained: [Text], lost: [Text]) -> Text {
  (gained.map(name => "+{name}") + lost.map(name => "-{name}")).join(", ")
}
