// How people move to where the trade is, within each district.

import decimal
import ./growth
import ./inputs { Percent }
import ./land { Land }

// Every settlement's size after one round of moving. `trade` is its trade in the last round.
pub fn next_sizes(land: Land, sizes: [Size], trade: [Int]) -> List<Size> {
  var next = copy sizes
  for district in land.districts {
    stayers = district.map(member => land.settlements[member].stayers(land.rules))
    movers = next_movers(
      List.filled_by(district.size, at => Size(next[district[at]] - stayers[at])),
      district.map(member => trade[member]),
      land.rules.growth_percent,
    )

    for at, member in district { next[member] = stayers[at] + movers[at] }
  }

  next
}

// No settlement both gains and loses in one round, so the losses count each person who moved once.
pub fn people_moved(before: [Size], after: [Size]) -> Size {
  List.filled_by(before.size, at => max(before[at] - after[at], 0)).sum()
}

// The movers that each of a district's settlements has after one round of moving, given those that
// it has now and its trade in the last round.
fn next_movers(movers: [Size], trade: [Int], percent: Percent) -> List<Size> {
  require trade.size == movers.size

  if trade.all(units => units == 0) { return movers }
  dues = share_out(movers.sum(), trade)

  kept = List.filled_by(movers.size, at => {
    growth.next_size(movers[at], min(movers[at], dues[at]), percent)
  })

  leaving = movers.sum() - kept.sum()
  if leaving == 0 { return movers }

  lacks = List.filled_by(movers.size, at => max(dues[at] - movers[at], 0))
  arrivals = share_out(leaving, lacks)
  List.filled_by(movers.size, at => Size(kept[at] + arrivals[at]))
}

// Shares by largest remainder, and gives a tie to the earlier. Unlike the shares of visits, these
// are worked out in whole numbers, so they're exact at any size.
fn share_out(people: Size, weights: [Int]) -> List<Size> {
  shares = decimal.split_by_weights(people, weights) else panic("some weight is positive")
  shares.map(share => Size(share))
}
