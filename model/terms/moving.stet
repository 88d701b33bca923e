// Says what moving keeps true, both in a district and while its dues are found.

part of moving

spec fn is_pool_of(pool: Pool, standings: [Standing], all_movers: Int) -> Bool {
  pool.movers == all_movers - standings.sum(each => each.taken())
    and pool.trade == standings.sum(each => each.weight())
}

// Each settlement either still shares by its own trade, or had trade and has taken its own room.
spec fn are_full_or_sharing(standings: [Standing], rooms: [Size?], trade: [TotalTrade]) -> Bool {
  standings.size == rooms.size == trade.size and every at, standing in standings {
    match standing {
      :sharing(units) => units == trade[at]
      :full(room) => trade[at] > 0 and rooms[at] == room
    }
  }
}

spec fn all_fit(movers: [Size], rooms: [Size?]) -> Bool {
  rooms.size == movers.size and every at, room in rooms { movers[at] <= (room else movers[at]) }
}

// Whether these settlements have as many people between them as before, and no other has changed.
spec fn only_moves_within(members: [Size], before: [Size], after: [Size]) -> Bool {
  after.size == before.size
    and (every place, size in after { members.has(place) or size == before[place] })
    and members.sum(member => (after.get(member) else 0) - (before.get(member) else 0)) == 0
}
