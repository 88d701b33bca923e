// Shows that moving within a district leaves every district with the people that it had.

part of moving

proof fn gain_is_kept(land: Land, group: Set<Int>, members: [Size], before: [Size], after: [Size]) {
  require before.size == land.settlements.size, are_ascending_below(members, before.size)
  require only_moves_within(members, before, after)
  require members.all(member => group.has(member)) or members.all(member => not group.has(member))
  claim land.gain(group, after) == land.gain(group, before)

  changes = range_list(0, before.size).map(at => {
    if group.has(at) { (after.get(at) else 0) - (before.get(at) else 0) } else { 0 }
  })

  sum_in_any_order(changes, members)
  prove members.sum(member => changes.get(member) else 0) == 0 by {
    cases members.all(member => group.has(member))
  }

  prove land.gain(group, after) - land.gain(group, before) == changes.sum()
}
