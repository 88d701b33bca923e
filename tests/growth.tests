// How centers grow without movers, and how a largest size stops them.

import markettowns { Rules }
import ./helpers { demands, play_for_sizes, settle, sizes }
import ./maps { baker, first_map, pair, valley }

test "centers grow to the size that their trade supports, and settle there" {
  var region = valley()
  region.run(2)
  expect sizes(region.report()) == [105, 140, 105] and region.round == 2 and not region.is_settled
  region.run(100)
  expect sizes(region.report()) == [120, 200, 120] and region.is_settled and region.round < 100
}

test "without the rule, growth isn't reported as moving, and demand stays as it was given" {
  var region = pair([baker], Rules {})
  expect play_for_sizes(edit region) == [800, 200] and play_for_sizes(edit region) == [850, 200]

  report = region.report()
  expect report.people_moved == 0 and report.towns.all(town => town.moved == 0)
  expect demands(report, "baker") == [800, 200]
}

test "a walled town takes its usual step toward its largest size" {
  var region = first_map(850)
  for size in [800, 813, 823, 830] { expect play_for_sizes(edit region)[0] == size }

  expect sizes(settle(edit region)) == [850, 354, 480] and region.round == 14
  expect region.report().town("Ash")?.shop("baker")?.trade == 526
}

test "a town that starts full never grows, and still trades" {
  var region = first_map(800)
  expect region.play_round().any(event => "{event}".starts_with("round 1: Ash's baker opens"))
  for _ in 2..=14 {
    expect not region.is_settled and sizes(region.report())[0] == 800
    region.play_round()
  }

  expect region.is_settled and sizes(region.report()) == [800, 355, 480]
}
