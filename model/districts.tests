fn districts_of(count: Size, roads: [(Int, Int, Int)]) -> List<List<Size>> {
  find(count, roads.map(((from, to, cost)) => Link { from, to, cost: u32(cost) }))
}

test "a settlement with no road to another is a district by itself" {
  expect districts_of(2, [(1, 1, 0)]) == [[0], [1]]
  expect districts_of(0, []).is_empty()
}

test "roads join a district at any cost, and it keeps the settlements' order" {
  expect districts_of(5, [(4, 0, 0xffff_ffff), (4, 2, 0xffff_ffff), (3, 1, 0)])
    == [[0, 2, 4], [1, 3]]
}

type Place = Int where 0 <= it < 7

test "districts agree with merging the two ends of each road" (roads: List<(Place, Place, u32)>) {
  var firsts = List.filled_by(7, at => at)
  for (a, b, _) in roads {
    (earlier, later) = (min(firsts[a], firsts[b]), max(firsts[a], firsts[b]))
    firsts = firsts.map(first => if first == later { earlier } else { first })
  }

  expect districts_of(7, roads.map(((a, b, cost)) => (Int(a), Int(b), Int(cost))))
    == List.filled_by(7, at => Size(at)).group_by(at => firsts[at]).values()
}
