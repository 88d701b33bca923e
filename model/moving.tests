fn as_trade(units: [Int]) -> List<TotalTrade> { units.map(each => TotalTrade(each)) }

fn move_freely(movers: [Size], trade: [Int], percent: Percent) -> List<Size> {
  next_movers(movers, List.filled(movers.size, none), as_trade(trade), percent)
}

test "a settlement loses a part of its excess, rounded up" {
  expect move_freely([400, 100], [1_000, 0], 25) == [425, 75]
  expect move_freely([425, 75], [1_000, 0], 25) == [444, 56]
  expect move_freely([499, 1], [1_000, 0], 1) == [500, 0]
  expect move_freely([400, 100], [1, 1], 100) == [250, 250]
}

test "those who left are shared by what each settlement lacks, and not by its trade" {
  // The dues are 0, 160 and 40.
  expect move_freely([40, 150, 10], [0, 80, 20], 50) == [20, 155, 25]
}

test "nobody moves if there was no trade, or if each settlement has its due" {
  expect move_freely([400, 100], each([0, 0], [8, 2]), 25) == [400, 100]
  expect move_freely([0, 0], [5, 0], 25) == [0, 0]
}

test "a tie goes to the earlier settlement, in both sharings" {
  expect move_freely([0, 0, 5], [1, 1, 0], 100) == [3, 2, 0]
  expect move_freely([0, 0, 4], [1, 1, 0], 25) == [1, 0, 3]
}

test "shares are exact beyond what a float or a 64-bit product holds" {
  half = 1 << 55
  expect move_freely([1, 0], [half - 1, half], 100) == [0, 1]
  expect move_freely([0, 0, half + 1], [half - 1, half, 0], 100) == [half / 2, half / 2 + 1, 0]
  expect move_freely([0, 0, 2 * half - 1], [half - 1, half, 0], 1)
    == [360_287_970_189_640, 360_287_970_189_640, 2 * half - 1 - 720_575_940_379_280]
}

test "a center's trade in all services may be more than a Size holds" {
  expect move_freely([0, 4], [3 << 56, 1 << 56], 100) == [3, 1]
  expect find_dues([0, 4], [2, none], [3 << 56, 1 << 56]) == [2, 2]
}

test "movers that a full settlement can't hold are shared afresh, until no due is over" {
  (movers, trade): (List<Size>, List<TotalTrade>) = ([400, 200, 150, 100], [800, 400, 300, 0])
  expect find_dues(movers, [420, none, none, none], trade) == [420, 246, 184, 0]
  expect find_dues(movers, [420, 240, none, none], trade) == [420, 240, 190, 0]
}

test "a share that would only round up to the room is shared afresh with the rest" {
  // The first two shares are a half each, of which only the second is over.
  expect find_dues([1, 0, 0, 3], [1, 0, none, none], [1, 1, 3, 3]) == [0, 0, 2, 2]
}

test "once every place with trade is full, the other movers are shared by where they live" {
  expect find_dues([400, 200, 100], [430, 200, none], [9, 0, 0]) == [430, 180, 90]
  expect find_dues([400, 200, 100], [400, 200, 100], [9, 0, 0]) == [400, 200, 100]
  expect find_dues([0, 5, 5], [1, none, none], [9, 0, 0]) == [1, 5, 4]
}

// The shares of `people`, from products that an i128 holds whole.
fn exact_shares(people: Int, weights: [Int]) -> List<Int> {
  whole = i128(weights.sum())
  if whole == 0 { return weights }

  products = weights.map(weight => i128(people) * i128(weight))
  var shares = products.map(product => Int(product / whole))
  neediest_first = List.filled_by(weights.size, at => at).sorted_by(at => -(products[at] % whole))
  for at in neediest_first[..people - shares.sum()] { shares[at] += 1 }
  shares
}

test "moving follows the rule to the person, for large numbers too" (
  places: List<(u32, u32)>,
  percent: Percent,
) {
  movers = places.map(place => Size(place.0))
  scale = each(1, 1_000_003)
  trade = places.map(place => Int(place.1) * scale)
  if trade.sum() == 0 { return }

  dues = exact_shares(movers.sum(), trade)
  gaps = List.filled_by(places.size, at => dues[at] - movers[at])
  losses = gaps.map(gap => (max(-gap, 0) * percent + 99) / 100)
  gains = exact_shares(losses.sum(), gaps.map(gap => max(gap, 0)))
  next = move_freely(movers, trade, percent)
  expect next == List.filled_by(places.size, at => Size(movers[at] - losses[at] + gains[at]))

  // Nobody moves on past the due, which would have people going back and forth.
  for at, due in dues {
    expect min(movers[at], due) <= next[at] <= max(movers[at], due)
  }
}

// The dues, found by taking out one settlement that's over at a time.
fn exact_dues(people: Int, rooms: [Size?], trade: [Int]) -> List<Int> {
  for at, limit in rooms {
    room = limit else continue
    if people.mul_div(trade[at], trade.sum(), :ceiling) is some(share) and share > room {
      var others = copy trade
      others[at] = 0
      var dues = exact_dues(people - room, rooms, others)
      dues[at] = room
      return dues
    }
  }

  exact_shares(people, trade)
}

test "dues with rooms follow the rule to the person, for large numbers too" (
  places: List<(u32, u32?, u32)>,
) {
  // The last settlement has trade and no limit, so every mover has somewhere to go.
  scale = each(1, 1_000_003)
  movers = places.map(place => Size(place.0)) + [0]
  rooms = places.map(place => place.1.map(spare => Size(Int(place.0) + spare))) + [none]
  trade = places.map(place => Int(place.2) * scale) + [scale]
  expect find_dues(movers, rooms, as_trade(trade)).map(due => Int(due))
    == exact_dues(movers.sum(), rooms, trade)
}

test "a share that's over by less than a float can tell is still over" {
  // The first share is over 2 by about 2^-54. Shared afresh, the others are owed 1.5 and 0.5, and
  // the tie goes to the earlier. Rounding the first sharing would give the odd mover to the last.
  unit = 1 << 52
  expect find_dues([0, 4, 0], [2, none, none], [4 * unit + 1, 3 * unit, unit]) == [2, 2, 0]
}

test "rooms hold, and no mover is lost or stuck, for large numbers too" (
  places: List<(u32, u32?, u32)>,
  percent: Percent,
) {
  movers = places.map(place => Size(place.0))
  rooms = places.map(place => place.1.map(spare => Size(Int(place.0) + spare)))
  trade = places.map(place => TotalTrade(place.2))

  next = next_movers(movers, rooms, trade, percent)
  expect next.sum() == movers.sum()
  for at, people in next {
    if rooms[at] is some(room) { expect people <= room }
    expect people <= movers[at] or trade[at] > 0
  }

  // Somebody leaves a place without trade, so long as one with trade has room.
  numbers = List.filled_by(places.size, at => at)
  if numbers.any(at => trade[at] == 0 and movers[at] > 0)
      and numbers.any(at => trade[at] > 0 and rooms[at] != some(movers[at])) {
    expect numbers.any(at => trade[at] == 0 and next[at] < movers[at])
  }
}
