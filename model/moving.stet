// How people move to where the trade is, within each district.

part proofs/moving, terms/moving

import decimal
import ./districts { are_ascending_below, is_cut_off }
import ./growth
import ./inputs { Percent }
import ./land { Land }
import ./market { TotalTrade }
import ./proofs/sums { sum_in_any_order }

// Every settlement's size after one round of moving. `trade` is its trade in the last round.
pub fn next_sizes(land: Land, sizes: [Size], trade: [TotalTrade]) -> List<Size> {
  proved require land.keeps_stayers(sizes) and land.has_its_people(sizes)
  proved require land.can_hold(sizes) and trade.size == sizes.size

  claim land.keeps_stayers(result) and land.has_its_people(result) and land.can_hold(result)
  claim every at, size in result { size <= sizes[at] or trade[at] > 0 }

  var next = copy sizes
  for district in land.districts {
    // Each district's moving keeps these true by itself, whatever the others have done.
    invariant land.keeps_stayers(next) and land.has_its_people(next) and land.can_hold(next)

    // So does this, since it only adds to the settlements that had trade.
    invariant every at, size in next { size <= sizes[at] or trade[at] > 0 }

    // Nobody can move here, and a map may have very many such districts.
    if district.size == 1 { continue }

    spec before = next
    move_within(district, edit next, land, trade)
    prove every group: Set<Int> {
      if is_cut_off(group, land.travel.links) { land.gain(group, next) == land.gain(group, before) }
    } by {
      districts.is_never_split(district, sizes.size, group, land.travel.links)
      gain_is_kept(land, group, district, before, next)
    }
  }

  next
}

fn move_within(district: [Size], edit sizes: [Size], land: Land, trade: [TotalTrade]) {
  proved require land.keeps_stayers(sizes) and are_ascending_below(district, sizes.size)
  proved require land.can_hold(sizes) and trade.size == sizes.size

  claim land.keeps_stayers(sizes) and land.can_hold(sizes)
  claim every at, size in sizes { size <= (old sizes)[at] or trade[at] > 0 }
  claim only_moves_within(district, old sizes, sizes)

  stayers = district.map(member => land.settlements[member].stayers(land.rules))
  movers = List.filled_by(district.size, at => Size(sizes[district[at]] - stayers[at]))
  rooms = district.map(member => land.settlements[member].room(land.rules))
  next =
    next_movers(movers, rooms, district.map(member => trade[member]), land.rules.growth_percent)
  for at, member in district {
    invariant every done in 0..at { sizes[district[done]] == stayers[done] + next[done] }

    sizes[member] = stayers[at] + next[at]
  }

  spec changes =
    district.map(member => (sizes.get(member) else 0) - ((old sizes).get(member) else 0))
  prove every n in 0..=district.size { changes[..n].sum() == next[..n].sum() - movers[..n].sum() }
  prove changes.sum() == 0
}

// No settlement both gains and loses in one round, so the losses count each person who moved once.
pub fn people_moved(before: [Size], after: [Size]) -> Size {
  List.filled_by(before.size, at => max(before[at] - after[at], 0)).sum()
}

// The movers that each of a district's settlements has after one round of moving, given those that
// it has now, its room and its trade in the last round.
fn next_movers(
  movers: [Size],
  rooms: [Size?],
  trade: [TotalTrade],
  percent: Percent,
) -> List<Size> {
  proved require all_fit(movers, rooms) and trade.size == movers.size

  claim result.size == movers.size and result.sum() == movers.sum()
  claim all_fit(result, rooms)
  claim every at, people in result { people <= movers[at] or trade[at] > 0 }

  if trade.all(units => units == 0) { return movers }
  dues = find_dues(movers, rooms, trade)

  kept = List.filled_by(movers.size, at => {
    growth.step_toward(movers[at], min(movers[at], dues[at]), percent)
  })

  leaving = movers.sum() - kept.sum()
  if leaving == 0 { return movers }

  lacks = List.filled_by(movers.size, at => max(dues[at] - movers[at], 0))

  // No more leave than are lacked, so arrivals never take a settlement past its due, or its room.
  prove every n in 0..=movers.size { dues[..n].sum() - kept[..n].sum() <= lacks[..n].sum() }
  prove leaving <= lacks.sum()
  arrivals = share_out(leaving, lacks)
  List.filled_by(movers.size, at => Size(kept[at] + arrivals[at]))
}

// While the dues are found, a settlement either shares by its trade, or is full and takes its room.
type Standing = sharing(TotalTrade) | full(Size)

fn Standing.taken(self) -> Int {
  if self is :full(room) { room } else { 0 }
}

fn Standing.weight(self) -> Int {
  if self is :sharing(trade) { trade } else { 0 }
}

// The movers that no full settlement has taken, and the trade of the settlements that share them.
data Pool { movers: Size, trade: Int }

// Shares the movers by trade. Each settlement whose exact share is over its room gets just its
// room, and the others are shared afresh, until none is over. Only the last sharing is rounded.
//
// That takes some 60 passes at most, however many settlements there are. After a pass, let E be the
// movers by which the shares were over their rooms, and T the trade that's left in the pool. Say
// that the next pass fills settlements that have a fraction f of T.
// 1. Sharing afresh spreads E over T, so they get f * E more than before. They weren't over before,
//    so the new E is at most f * E. This needs exact shares, and rounded ones could take a pass for
//    each settlement.
// 2. They stop sharing, so the new T is (1 - f) * T.
// 3. f * (1 - f) is at most 1/4, so each pass takes E * T to a quarter or less.
// 4. E fits in a Size and T in an Int, so E * T starts below 2^119, which is less than 4^60.
// 5. The next shares are whole multiples of 1/T, so one that's over is over by at least that. By
//    step 1, none can be once E is less than 1/T, which is when E * T is less than 1.
fn find_dues(movers: [Size], rooms: [Size?], trade: [TotalTrade]) -> List<Size> {
  proved require all_fit(movers, rooms) and trade.size == movers.size

  claim result.size == movers.size and result.sum() == movers.sum() and all_fit(result, rooms)
  claim every at, due in result { due <= movers[at] or trade[at] > 0 }
  claim terminates

  var standings = trade.map(units => Standing.sharing(units))
  var pool = Pool { movers: movers.sum(), trade: trade.sum() }
  loop {
    invariant are_full_or_sharing(standings, rooms, trade)
    invariant is_pool_of(pool, standings, movers.sum())
    decreases pool.trade

    rest = fill_those_over(edit standings, rooms, pool)
    if rest == pool { break }
    pool = rest
  }

  shares = if pool.trade > 0 {
    weights = standings.map(each => each.weight())

    // No exact share is over its room, and a room is whole, so rounding up can't pass it.
    prove every at, limit in rooms {
      if limit is some(room) { pool.movers * weights[at] <= room * weights.sum() }
    }

    share_out(pool.movers, weights)
  } else {
    // Every place with trade is full, so the other movers have nowhere to go. Sharing them by where
    // they live now gives no place more than it has.
    residents =
      List.filled_by(movers.size, at => if standings[at] is :full(_) { 0 } else { Int(movers[at]) })

    // There are no more movers to share than the remaining settlements have.
    prove every n in 0..=movers.size {
      movers[..n].sum() - standings[..n].sum(each => each.taken()) <= residents[..n].sum()
    }

    prove pool.movers <= residents.sum()
    share_out(pool.movers, residents)
  }

  dues = List.filled_by(movers.size, at => Size(standings[at].taken() + shares[at]))
  prove every n in 0..=movers.size {
    dues[..n].sum() == standings[..n].sum(each => each.taken()) + shares[..n].sum()
  }

  dues
}

// Fills each settlement whose exact share of the pool is over its room, and returns what's left of
// the pool.
fn fill_those_over(edit standings: [Standing], rooms: [Size?], pool: Pool) -> Pool {
  spec all_movers = pool.movers + (old standings).sum(each => each.taken())

  proved require standings.size == rooms.size
  proved require pool.trade == standings.sum(each => each.weight())

  claim every at, limit in rooms {
    before = (old standings)[at]
    if limit is some(room) and pool.movers * before.weight() > room * pool.trade {
      before.weight() > 0 and standings[at] == :full(room)
    } else {
      standings[at] == before
    }
  }

  claim is_pool_of(result, standings, all_movers)
  claim result.trade < pool.trade or (result == pool and standings == old standings)

  var rest = pool
  for at, limit in rooms {
    weight = standings[at].weight()
    if limit is some(room) and i128(pool.movers) * weight > i128(room) * pool.trade {
      standings[at] = :full(room)
      rest = Pool { movers: rest.movers - room, trade: rest.trade - weight }
    }
  }

  rest
}

// Shares by largest remainder, and gives a tie to the earlier. Unlike the shares of visits, these
// are worked out in whole numbers, so they're exact at any size.
fn share_out(people: Size, weights: [Int]) -> List<Size> {
  claim result.size == weights.size and result.sum() == people
  claim every at, share in result { share == 0 or weights[at] > 0 }
  claim every at, share in result { (share - 1) * weights.sum() < people * weights[at] }
  claim if people <= weights.sum() {
    every at, share in result { share <= weights[at] }
  }

  shares = decimal.split_by_weights(people, weights) else panic("some weight is positive")
  shares.map(share => Size(share))
}
