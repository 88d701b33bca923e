// How people move to where the trade is, within each district.

part proofs/moving

import decimal
import ./districts { are_in_order, is_cut_off }
import ./growth
import ./inputs { Percent }
import ./land { Land }
import ./sums { sum_in_any_order }

// Every settlement's size after one round of moving. `trade` is its trade in the last round.
pub fn next_sizes(land: Land, sizes: [Size], trade: [Int]) -> List<Size> {
  proved require land.keeps_stayers(sizes) and land.has_its_people(sizes)
  proved require land.can_hold(sizes) and trade.size == sizes.size

  claim land.keeps_stayers(result) and land.has_its_people(result) and land.can_hold(result)
  claim every at, size in result { size <= sizes[at] or trade[at] > 0 }

  var next = copy sizes
  for district in land.districts {
    // Each district's moving keeps these true by itself, whatever the others have done.
    invariant land.keeps_stayers(next) and land.has_its_people(next) and land.can_hold(next)

    // So does this, since it only adds to the settlements that had trade.
    invariant every at, size in next { size <= sizes[at] or trade[at] > 0 }

    // Nobody can move here, and a map may have very many such districts.
    if district.size == 1 { continue }

    spec before = next
    move_within(district, edit next, land, trade)
    prove every group: Set<Int> {
      if is_cut_off(group, land.travel.links) { land.gain(group, next) == land.gain(group, before) }
    } by {
      districts.is_never_split(district, sizes.size, group, land.travel.links)
      gain_is_kept(land, group, district, before, next)
    }
  }

  next
}

fn move_within(district: [Size], edit sizes: [Size], land: Land, trade: [Int]) {
  proved require land.keeps_stayers(sizes) and are_in_order(district, sizes.size)
  proved require land.can_hold(sizes) and trade.size == sizes.size

  claim land.keeps_stayers(sizes) and land.can_hold(sizes)
  claim every at, size in sizes { size <= (old sizes)[at] or trade[at] > 0 }
  claim only_moves_within(district, old sizes, sizes)

  stayers = district.map(member => land.settlements[member].stayers(land.rules))
  movers = List.filled_by(district.size, at => Size(sizes[district[at]] - stayers[at]))
  rooms = district.map(member => land.settlements[member].room(land.rules))
  next =
    next_movers(movers, rooms, district.map(member => trade[member]), land.rules.growth_percent)
  for at, member in district {
    invariant every done in 0..at { sizes[district[done]] == stayers[done] + next[done] }

    sizes[member] = stayers[at] + next[at]
  }

  spec changes =
    district.map(member => (sizes.get(member) else 0) - ((old sizes).get(member) else 0))
  prove every n in 0..=district.size { changes[..n].sum() == next[..n].sum() - movers[..n].sum() }
  prove changes.sum() == 0
}

// No settlement both gains and loses in one round, so the losses count each person who moved once.
pub fn people_moved(before: [Size], after: [Size]) -> Size {
  List.filled_by(before.size, at => max(before[at] - after[at], 0)).sum()
}

// The movers that each of a district's settlements has after one round of moving, given those that
// it has now, its room and its trade in the last round.
fn next_movers(movers: [Size], rooms: [Size?], trade: [Int], percent: Percent) -> List<Size> {
  require rooms.size == movers.size, trade.size == movers.size
  proved require all_fit(movers, rooms)

  claim result.size == movers.size and result.sum() == movers.sum()
  claim all_fit(result, rooms)
  claim every at, people in result { people <= movers[at] or trade[at] > 0 }

  if trade.all(units => units == 0) { return movers }
  dues = find_dues(movers, rooms, trade)

  kept = List.filled_by(movers.size, at => {
    growth.next_size(movers[at], min(movers[at], dues[at]), percent)
  })

  leaving = movers.sum() - kept.sum()
  if leaving == 0 { return movers }

  lacks = List.filled_by(movers.size, at => max(dues[at] - movers[at], 0))

  // No more leave than are lacked, so arrivals never take a settlement past its due, or its room.
  prove every n in 0..=movers.size { dues[..n].sum() - kept[..n].sum() <= lacks[..n].sum() }
  prove leaving <= lacks.sum()
  arrivals = share_out(leaving, lacks)
  List.filled_by(movers.size, at => Size(kept[at] + arrivals[at]))
}

// Shares the movers by trade. A settlement whose due is over its room gets just its room, and the
// other movers are shared afresh, until no due is over.
fn find_dues(movers: [Size], rooms: [Size?], trade: [Int]) -> List<Size> {
  proved require rooms.size == movers.size and trade.size == movers.size
  proved require all_fit(movers, rooms)

  claim result.size == movers.size and result.sum() == movers.sum() and all_fit(result, rooms)
  claim every at, due in result { due <= movers[at] or trade[at] > 0 }
  claim terminates

  var dues = share_out(movers.sum(), trade), fixed = List<Size?>.filled(movers.size, none)
  while not all_fit(dues, rooms) {
    // A fixed due is never over, so each pass fixes at least one more.
    invariant every at, due in fixed { due is none or (due == rooms[at] and due == some(dues[at])) }
    decreases fixed.count(due => due is none)

    fixed = List.filled_by(movers.size, at => if fits(dues[at], rooms[at]) {
      fixed[at]
    } else {
      rooms[at]
    })

    dues = share_afresh(movers, fixed, trade)
  }

  dues
}

// The dues when some are fixed, and the other movers are shared among the remaining settlements.
fn share_afresh(movers: [Size], fixed: [Size?], trade: [Int]) -> List<Size> {
  proved require fixed.size == movers.size and trade.size == movers.size
  proved require every at, due in fixed { (due else movers[at]) >= movers[at] }

  claim result.size == movers.size and result.sum() == movers.sum()
  claim every at, due in result {
    if fixed[at] is some(room) { due == room } else { due <= movers[at] or trade[at] > 0 }
  }

  var weights = List.filled_by(movers.size, at => if fixed[at] is none { trade[at] } else { 0 })

  // Once every place with trade is full, the other movers have nowhere to go. Sharing them by where
  // they live now gives no place more than it has.
  if weights.all(weight => weight == 0) {
    weights = List.filled_by(movers.size, at => if fixed[at] is none { Int(movers[at]) } else { 0 })
  }

  taken = fixed.map(due => due else 0)

  // In that case, there are no more movers to share than the remaining settlements have.
  prove if every at, weight in weights { fixed[at] is not none or weight == movers[at] } {
    every n in 0..=movers.size { movers[..n].sum() - taken[..n].sum() <= weights[..n].sum() }
  }

  shares = share_out(movers.sum() - taken.sum(), weights)
  List.filled_by(movers.size, at => Size(taken[at] + shares[at]))
}

fn all_fit(movers: [Size], rooms: [Size?]) -> Bool {
  proved require rooms.size == movers.size
  claim result == every at, room in rooms { fits(movers[at], room) }

  for at, room in rooms {
    if not fits(movers[at], room) { return false }
  }

  true
}

fn fits(movers: Size, room: Size?) -> Bool { movers <= (room else movers) }

// Shares by largest remainder, and gives a tie to the earlier. Unlike the shares of visits, these
// are worked out in whole numbers, so they're exact at any size.
fn share_out(people: Size, weights: [Int]) -> List<Size> {
  claim result.size == weights.size and result.sum() == people
  claim every at, share in result { share == 0 or weights[at] > 0 }
  claim if people <= weights.sum() {
    every at, share in result { share <= weights[at] }
  }

  shares = decimal.split_by_weights(people, weights) else panic("some weight is positive")
  shares.map(share => Size(share))
}
