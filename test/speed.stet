// Times maps of 10,000 settlements that have movers and largest sizes.

import markettowns { Region, Report, Road, Rules, Service, Settlement }
import random

const count = 10_000

fn full(name: Str, people: Int) -> Settlement {
  Settlement { name, size: people, demand: people, largest_size: people }
}

fn full_villages() -> List<Settlement> {
  List.filled_by(count, at => full("{at}", 120 + 37 * at % 161))
}

fn road(from: Str, to: Str) -> Road { Road { from, to, cost: 3 } }

fn roads_along(row: [Settlement]) -> List<Road> {
  List.filled_by(row.size - 1, at => road(row[at].name, row[at + 1].name))
}

fn baker(threshold: Size) -> Service { Service { name: "baker", threshold, range: 0 } }

fn time_of(work: fn()) -> Duration {
  start = Clock.monotonic()
  work()
  Clock.monotonic() - start
}

fn check_time(what: Str, time: Duration, limit: Duration) {
  if time > limit { panic("{what} took {time}, and should take at most {limit}") }
}

// The names and sizes of the settlements that have gained or lost people.
fn changes(report: Report) -> List<Text> {
  report.towns.filter(town => town.moved != 0).map(town => "{town.name} {town.size}")
}

// Nobody moves in the grid, but Ash and Elm keep the run going.
fn play_full_grid() {
  settlements = full_villages() + [
    Settlement { name: "Town", size: 1_000, demand: 1_000 },
    Settlement { name: "Ash", size: 8_000, demand: 8_000 },
    Settlement { name: "Elm", size: 4_000, demand: 50 },
  ]

  var roads: List<Road> = [road("Town", "0"), road("Ash", "Elm")]
  for at in 0..count {
    if at % 100 > 0 { roads.push(road("{at}", "{at - 1}")) }
    if at >= 100 { roads.push(road("{at}", "{at - 100}")) }
  }

  var region = Region.new(settlements, roads, [baker(100)], Rules { mover_percent: 50 })
  check_time("the full grid", time_of(() => { region.run(100) }), 2s)
  if not region.is_settled or region.round != 25 { panic("the grid didn't settle in round 25") }
  if changes(region.report()) != ["Ash 10000", "Elm 2000"] { panic("the wrong people moved") }
}

fn play_full_row() {
  row = full_villages() + [full("End", 100)]
  var region = Region.new(row, roads_along(row), [baker(110)], Rules { mover_percent: 1 })
  var time = 0s
  for _ in 0..21 {
    time += time_of(() => { region.play_round() })
    if not changes(region.report()).is_empty() { panic("somebody moved in the full row") }
  }

  check_time("the full row", time, 2s)
}

fn pick(edit rng: random.Rng, options: [Int]) -> Int { options[rng.below(options.size)] }

// Each map has its own mix of sizes, trade and room. Trade is often in proportion to size, which
// leaves many settlements' shares within a mover of their rooms.
fn draw_settlements(edit rng: random.Rng) -> List<Settlement> {
  scale = pick(edit rng, [1, 1, 1, 1 << 22])
  most_spare = pick(edit rng, [0, 0, 0, 1, 100 * scale])
  is_trade_uneven = rng.chance(0.25)
  var settlements = List.filled_by(count, at => {
    size = rng.between(120 * scale, 280 * scale)
    demand = if is_trade_uneven { 1 << rng.below(17) } else { size / scale }
    Settlement { name: "{at}", size, demand, largest_size: size + rng.between(0, most_spare) }
  })

  // These take the movers that the others can't hold, since they have no limit or no trade.
  for _ in 0..pick(edit rng, [0, 1, 1, 1, 3, 1_000]) {
    edit town = settlements[rng.below(count)]
    town.size = 100 * rng.between(1, 10) * scale
    town.demand = pick(edit rng, [0, town.size / scale])
    town.largest_size = if town.demand > 0 { none } else { town.size }
  }

  settlements
}

// The time of the second round, which is the first with trade to move to. It's the best of three
// tries, so that a busy machine doesn't fail the test.
fn round_time(settlements: [Settlement], roads: [Road], rules: Rules) -> Duration {
  var region = Region.new(settlements, roads, [baker(1)], rules)
  region.play_round()
  times = List.filled_by(3, _ => {
    var trial = copy region
    time_of(() => { trial.play_round() })
  })

  times.min() else panic("there are three")
}

// Largest sizes add at most a tenth of a second to a round, whatever the sizes and trade.
fn play_drawn_map(seed: Int) {
  var rng = random.new(seed)
  settlements = draw_settlements(edit rng)
  district_size = pick(edit rng, [2, 100, count, count, count])
  roads = settlements.chunks(district_size).list().flat_map(district => roads_along(district))
  rules = Rules { mover_percent: pick(edit rng, [1, 10, 50, 99]) }

  unlimited = settlements.map(settlement => Settlement { ..settlement, largest_size: none })
  limit = round_time(unlimited, roads, rules) + 100ms
  check_time("a round of map {seed}", round_time(settlements, roads, rules), limit)
}

fn main() {
  for seed in 0..100 { play_drawn_map(seed) }
  play_full_grid()
  play_full_row()
}
