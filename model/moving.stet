// How people move to where the trade is, within each district.

part proofs/moving

import decimal
import ./districts { are_in_order, is_cut_off }
import ./growth
import ./inputs { Percent }
import ./land { Land }
import ./sums { sum_in_any_order }

// Every settlement's size after one round of moving. `trade` is its trade in the last round.
pub fn next_sizes(land: Land, sizes: [Size], trade: [Int]) -> List<Size> {
  proved require land.keeps_stayers(sizes) and land.has_its_people(sizes)
  proved require land.can_hold(sizes) and trade.size == sizes.size

  claim land.keeps_stayers(result) and land.has_its_people(result) and land.can_hold(result)
  claim every at, size in result { size <= sizes[at] or trade[at] > 0 }

  var next = copy sizes
  for district in land.districts {
    // Each district's moving keeps these true by itself, whatever the others have done.
    invariant land.keeps_stayers(next) and land.has_its_people(next) and land.can_hold(next)

    // So does this, since it only adds to the settlements that had trade.
    invariant every at, size in next { size <= sizes[at] or trade[at] > 0 }

    // Nobody can move here, and a map may have very many such districts.
    if district.size == 1 { continue }

    spec before = next
    move_within(district, edit next, land, trade)
    prove every group: Set<Int> {
      if is_cut_off(group, land.travel.links) { land.gain(group, next) == land.gain(group, before) }
    } by {
      districts.is_never_split(district, sizes.size, group, land.travel.links)
      gain_is_kept(land, group, district, before, next)
    }
  }

  next
}

fn move_within(district: [Size], edit sizes: [Size], land: Land, trade: [Int]) {
  proved require land.keeps_stayers(sizes) and are_in_order(district, sizes.size)
  proved require land.can_hold(sizes) and trade.size == sizes.size

  claim land.keeps_stayers(sizes) and land.can_hold(sizes)
  claim every at, size in sizes { size <= (old sizes)[at] or trade[at] > 0 }
  claim only_moves_within(district, old sizes, sizes)

  stayers = district.map(member => land.settlements[member].stayers(land.rules))
  movers = List.filled_by(district.size, at => Size(sizes[district[at]] - stayers[at]))
  rooms = district.map(member => land.settlements[member].room(land.rules))
  next =
    next_movers(movers, rooms, district.map(member => trade[member]), land.rules.growth_percent)
  for at, member in district {
    invariant every done in 0..at { sizes[district[done]] == stayers[done] + next[done] }

    sizes[member] = stayers[at] + next[at]
  }

  spec changes =
    district.map(member => (sizes.get(member) else 0) - ((old sizes).get(member) else 0))
  prove every n in 0..=district.size { changes[..n].sum() == next[..n].sum() - movers[..n].sum() }
  prove changes.sum() == 0
}

// No settlement both gains and loses in one round, so the losses count each person who moved once.
pub fn people_moved(before: [Size], after: [Size]) -> Size {
  List.filled_by(before.size, at => max(before[at] - after[at], 0)).sum()
}

// The movers that each of a district's settlements has after one round of moving, given those that
// it has now, its room and its trade in the last round.
fn next_movers(movers: [Size], rooms: [Size?], trade: [Int], percent: Percent) -> List<Size> {
  require rooms.size == movers.size, trade.size == movers.size
  proved require all_fit(movers, rooms)

  claim result.size == movers.size and result.sum() == movers.sum()
  claim all_fit(result, rooms)
  claim every at, people in result { people <= movers[at] or trade[at] > 0 }

  if trade.all(units => units == 0) { return movers }
  dues = find_dues(movers, rooms, trade)

  kept = List.filled_by(movers.size, at => {
    growth.step_toward(movers[at], min(movers[at], dues[at]), percent)
  })

  leaving = movers.sum() - kept.sum()
  if leaving == 0 { return movers }

  lacks = List.filled_by(movers.size, at => max(dues[at] - movers[at], 0))

  // No more leave than are lacked, so arrivals never take a settlement past its due, or its room.
  prove every n in 0..=movers.size { dues[..n].sum() - kept[..n].sum() <= lacks[..n].sum() }
  prove leaving <= lacks.sum()
  arrivals = share_out(leaving, lacks)
  List.filled_by(movers.size, at => Size(kept[at] + arrivals[at]))
}

// Shares the movers by trade. Each settlement whose exact share is over its room gets just its
// room, and the others are shared afresh, until none is over. Only the last sharing is rounded.
fn find_dues(movers: [Size], rooms: [Size?], trade: [Int]) -> List<Size> {
  require trade.all(units => units >= 0)
  proved require all_fit(movers, rooms) and trade.size == movers.size

  claim result.size == movers.size and result.sum() == movers.sum() and all_fit(result, rooms)
  claim every at, due in result { due <= movers[at] or trade[at] > 0 }
  claim terminates

  // Exact shares keep the passes few, where rounded ones could take a pass for each settlement. The
  // movers that are over, times the weight that remains, fall to a quarter or less in each pass,
  // which allows some 60 passes at most.
  var taken = List<Size>.filled(movers.size, 0), weights = copy trade
  loop {
    invariant are_full_or_sharing(taken, weights, rooms, trade)
    decreases weights.sum()

    if not fill_those_over(movers.sum() - taken.sum(), rooms, edit taken, edit weights) { break }
  }

  people = movers.sum() - taken.sum()

  // Once every place with trade is full, the other movers have nowhere to go. Sharing them by where
  // they live now gives no place more than it has.
  if weights.all(weight => weight == 0) {
    weights = List.filled_by(movers.size, at => if trade[at] == 0 { Int(movers[at]) } else { 0 })

    // There are no more movers to share than the remaining settlements have.
    prove every n in 0..=movers.size { movers[..n].sum() - taken[..n].sum() <= weights[..n].sum() }
    prove people <= weights.sum()
  } else {
    // No exact share is over its room, and a room is whole, so rounding up can't pass it.
    prove every at, limit in rooms {
      if limit is some(room) { people * weights[at] <= room * weights.sum() }
    }
  }

  shares = share_out(people, weights)
  List.filled_by(movers.size, at => Size(taken[at] + shares[at]))
}

// Each settlement whose exact share of `people` is over its room takes just its room, and has no
// weight from then on. Returns whether any was over.
fn fill_those_over(people: Size, rooms: [Size?], edit taken: [Size], edit weights: [Int]) -> Bool {
  proved require taken.size == rooms.size and weights.size == rooms.size
  proved require every weight in weights { weight >= 0 }

  claim every at, limit in rooms {
    if limit is some(room) and people * (old weights)[at] > room * (old weights).sum() {
      (old weights)[at] > 0 and weights[at] == 0 and taken[at] == room
    } else {
      weights[at] == (old weights)[at] and taken[at] == (old taken)[at]
    }
  }

  claim result == (weights.sum() < (old weights).sum())
  claim result or (weights == old weights and taken == old taken)

  whole = weights.sum()
  for at, limit in rooms {
    if limit is some(room) and i128(people) * weights[at] > i128(room) * whole {
      taken[at] = room
      weights[at] = 0
    }
  }

  weights.sum() < whole
}

// Each settlement either still shares by its trade, or has taken its room and has no weight.
spec fn are_full_or_sharing(taken: [Size], weights: [Int], rooms: [Size?], trade: [Int]) -> Bool {
  taken.size == weights.size == rooms.size == trade.size and every at, room in rooms {
    (weights[at] == trade[at] and taken[at] == 0)
      or (weights[at] == 0 and trade[at] > 0 and room == taken[at])
  }
}

spec fn all_fit(movers: [Size], rooms: [Size?]) -> Bool {
  rooms.size == movers.size and every at, room in rooms { movers[at] <= (room else movers[at]) }
}

// Shares by largest remainder, and gives a tie to the earlier. Unlike the shares of visits, these
// are worked out in whole numbers, so they're exact at any size.
fn share_out(people: Size, weights: [Int]) -> List<Size> {
  claim result.size == weights.size and result.sum() == people
  claim every at, share in result { share == 0 or weights[at] > 0 }
  claim every at, share in result { (share - 1) * weights.sum() < people * weights[at] }
  claim if people <= weights.sum() {
    every at, share in result { share <= weights[at] }
  }

  shares = decimal.split_by_weights(people, weights) else panic("some weight is positive")
  shares.map(share => Size(share))
}
